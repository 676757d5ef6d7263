import sim
import ./helpers { exported, parse }
import ./plain/history as plain

test "an export has just the plain history's records of those days" (animal: Animal, seed: Int) {
  days = 1 + Sim.below(2)
  var slow = plain.History.new(plain.Animal.all[Int(animal)], seed)
  var expected = "written,kind,activity,bytes,expires\n"
  loop {
    plain.Entry { record, expires_at } = slow.next()
    if record.written_at >= days * 86_400 { break }

    expected.add("{record.written_at},{record.kind},{record.activity},")
    expected.add("{record.payload.size},{expires_at}\n")
  }

  expect exported(animal, seed, days) == expected
}

test "an export is accepted, and has the same records when it's read" (animal: Animal, seed: Int) {
  text = exported(animal, seed, 1)
  log = parse(text)
  expect log.pause() <= 15 * 60  // A warning of a pause would spoil the animal's own report.
  expect log.days() == 1 and "{header}\n" + log.entries.map(line_of).join("") == text
}

fn problem_in(line: [u8]) -> Problem? {
  _ = parse_entry(line, 0) catch problem { return problem }
  none
}

test problem_in {
  "0,fix,resting,1,1"                       => none
  "99999999,summary,running,2048,100000000" => none
  "000000000000000000007,fix,resting,01,08" => none
  " "                                       => :bad_field_count
  "0,fix,resting,24"                        => :bad_field_count
  "0,fix,resting,24,9,"                     => :bad_field_count
  ",,,,"                                    => :bad_written
  "+0,fix,resting,24,9"                     => :bad_written
  "-0,fix,resting,24,9"                     => :bad_written
  "100000001,fix,resting,24,100000002"      => :bad_written
  "18446744073709551616,fix,resting,24,9"   => :bad_written
  "0,Fix,resting,24,9"                      => :bad_kind
  "0,\"fix\",resting,24,9"                  => :bad_kind
  "0,fix, resting,24,9"                     => :bad_activity
  "0,fix,resting,0,9"                       => :bad_bytes
  "0,fix,resting,2049,9"                    => :bad_bytes
  "0,fix,resting,24.0,9"                    => :bad_bytes
  "0,fix,resting,24,9 "                     => :bad_expires
  "0,fix,resting,24,1e3"                    => :bad_expires
  "0,fix,resting,24,100000001"              => :bad_expires
  "9,fix,resting,24,9"                      => :expires_early
  "9,fix,resting,24,8"                      => :expires_early
}

expect problem_in(concat(["0,fix", [0xff], ",resting,24,9"])) == :bad_kind

test "a log needs a record" {
  expect parse(each("", "\n\n", header, "\n{header}\n\n")) fails :no_records
}

test "the first bad line is named, counting the empty ones" {
  expect parse("\n0,fix,resting,24,9") fails :bad_line(2, :bad_header)
  expect parse("{header},\n") fails :bad_line(1, :bad_header)
  expect parse("{header}\n{header}") fails :bad_line(2, :bad_written)
  expect parse("{header}\n5,fix,resting,1,9\n\n4,fix,resting,1,9\nx") fails :bad_line(
    4,
    :out_of_order,
  )
}

test "identical lines are separate records" {
  expect parse("{header}\n5,fix,resting,1,9\n5,fix,resting,1,9").entries.size == 2
}

test "a log's length goes by its last write, and not by any expiry" {
  (written, days) = each((0, 1), (86_399, 1), (86_400, 2), (99_999_999, 1158))
  expect parse("{header}\n{written},fix,resting,1,100000000").days() == days
}
