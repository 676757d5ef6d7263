// A collar's records as lines of text, in the format that README.md gives.
import ./blocks { RecordSize }
import ./history { Animal, Entry, History }
import ./record { Activity, Kind, Payload, Record, Seconds, Time, class_of, day }

const header = "written,kind,activity,bytes,expires"
const last_second = 100_000_000

// A log that has been accepted.
pub type FieldLog { pub readonly entries: List<Entry> }
  claim @entries.size > 0 and history.are_in_order(@entries, 0, last_second)

// How long one repeat takes.
pub fn FieldLog.days(self) -> Size { Int(@entries[@entries.size - 1].record.written_at) / day + 1 }

// The time from one repeat's last write to the next repeat's first.
pub fn FieldLog.pause(self) -> Seconds {
  @days() * day + @entries[0].record.written_at - @entries[@entries.size - 1].record.written_at
}

pub table Problem | message: LogLine {
  bad_header      | "the header must be written,kind,activity,bytes,expires"
  bad_field_count | "a record must have five fields"
  bad_written     | "written must be a number from 0 to 100000000, in digits alone"
  bad_kind        | "kind must be fix, burst or summary"
  bad_activity    | "activity must be resting, roaming or running"
  bad_bytes       | "bytes must be a number from 1 to 2048, in digits alone"
  bad_expires     | "expires must be a number from 0 to 100000000, in digits alone"
  expires_early   | "a record must expire at least a second after it's written"
  out_of_order    | "written is earlier than that of the record before it"
}

pub type Refusal = no_records | bad_line(Size, Problem)

// Takes a log a line at a time, so that its text is never all in memory.
pub type Parser { line_count: Size = 0, has_header: Bool = false, entries: List<Entry> = [] }
  claim history.are_in_order(@entries, 0, last_second)

pub fn Parser.new() -> Parser { Parser {} }

// Takes the next line, which comes without its ending or a byte order mark.
pub fn Parser.add(edit self, line: [u8]) {
  @line_count += 1
  if line.is_empty() { return }

  if not @has_header {
    if line != header.bytes { fail Refusal.bad_line(@line_count, :bad_header) }

    @has_header = true
    return
  }

  // The line's number picks the made-up contents, so identical lines don't read back as each other.
  entry = parse_entry(line, u16.wrap(@line_count)) catch problem {
    fail Refusal.bad_line(@line_count, problem)
  }

  if @entries.last() is some(last) and entry.record.written_at < last.record.written_at {
    fail Refusal.bad_line(@line_count, :out_of_order)
  }

  @entries.push(entry)
}

pub fn Parser.finish(take self) -> FieldLog {
  if @entries.is_empty() { fail Refusal.no_records }

  FieldLog { entries: take @entries }
}

fn parse_entry(line: [u8], contents: u16) -> Entry {
  [written, kind_name, activity_name, bytes, expires] =
    line.split(',').list() else fail Problem.bad_field_count
  written_at = parse_time(written) else fail Problem.bad_written
  kind = Kind.from_name(kind_name.utf8_lossy()) else fail Problem.bad_kind
  activity = Activity.from_name(activity_name.utf8_lossy()) else fail Problem.bad_activity
  size = parse_size(bytes) else fail Problem.bad_bytes
  expires_at = parse_time(expires) else fail Problem.bad_expires
  if expires_at <= written_at { fail Problem.expires_early }

  record = Record { written_at, payload: Payload(contents, size), class: class_of(kind, activity) }
  Entry { record, expires_at }
}

fn parse_time(digits: [u8]) -> Time? { u32(try digits.parse_digits_max(10, last_second)) }

fn parse_size(digits: [u8]) -> RecordSize? { RecordSize.of(try digits.parse_digits(10)) }

pub type ExportDays = Int where 1 <= it <= 1000

// Passes on the log of an animal's first days, a piece at a time.
pub fn export<E>(animal: Animal, seed: Int, days: ExportDays, write: fn(Str) fails E) {
  write("{header}\n")
  var history = History.new(animal, seed), half_hour = List<Entry>()
  for days_done in 1..=days {
    var lines = ""
    while history.time() < days_done * day {
      _ = history.write_half_hour(edit half_hour)
      for entry in half_hour { lines.add(line_of(entry)) }
    }

    write(lines)
  }
}

fn line_of(entry: Entry) -> Text {
  Entry { record, expires_at } = entry
  "{record.written_at},{record.kind()},{record.activity()},{record.payload.size()},{expires_at}\n"
}
