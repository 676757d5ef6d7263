import sim
import ./plain/history as plain

fn exported(animal: Animal, seed: Int, days: ExportDays) -> Text {
  var text = ""
  export(animal, seed, days, piece => text.add(piece))
  text
}

test "an export has just the plain history's records of those days" (animal: Animal, seed: Int) {
  days = 1 + Sim.below(2)
  var slow = plain.History.new(plain.Animal.all[Int(animal)], seed)
  var expected = "written,kind,activity,bytes,expires\n"
  loop {
    plain.Entry { record, expires_at } = slow.next()
    if record.written_at >= days * 86_400 { break }

    expected.add("{record.written_at},{record.kind},{record.activity},")
    expected.add("{record.payload.size},{expires_at}\n")
  }

  expect exported(animal, seed, days) == expected
}
