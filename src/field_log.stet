// A collar's records as lines of text, in the format that README.md gives.
import ./history { Animal, Entry, History }
import ./record { day }

const header = "written,kind,activity,bytes,expires"

pub type ExportDays = Int where 1 <= it <= 1000

// Passes on the log of an animal's first days, a piece at a time.
pub fn export<E>(animal: Animal, seed: Int, days: ExportDays, write: fn(Str) fails E) {
  write("{header}\n")
  var history = History.new(animal, seed), half_hour = List<Entry>()
  for days_done in 1..=days {
    var lines = ""
    while history.time() < days_done * day {
      _ = history.write_half_hour(edit half_hour)
      for entry in half_hour { lines.add(line_of(entry)) }
    }

    write(lines)
  }
}

fn line_of(entry: Entry) -> Text {
  Entry { record, expires_at } = entry
  "{record.written_at},{record.kind()},{record.activity()},{record.payload.size()},{expires_at}\n"
}
