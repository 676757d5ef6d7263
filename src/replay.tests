import sim
import /test/plain_answers { differences, replay_plainly }
import ./battery { Prices }
import ./helpers { exported, parse, usual_hardware }
import ./history { Animal }
import ./plain/history as plain_history
import ./plain/record as plain_record
import ./report
import ./simulation { Setup }

fn any_hardware(battery_size: Int) -> Hardware {
  bank_count = sim.one_of([1, 2, 3, 9, 17, 64])
  Hardware {
    bank_count,
    summary_banks: sim.one_of([0, Sim.below(bank_count)]),
    battery_size,
    prices: Prices {
      bank_microwatts: sim.one_of([0, 1, 15, 16, 25, 400]),
      wake_microjoules: sim.one_of([0, 1, 500, 20_000, 1_000_000]),
    },
  }
}

test "an export that outlasts the batteries has its animal's outcome" (animal: Animal, seed: Int) {
  hardware = any_hardware(1 + Sim.below(2))  // 2 mAh lasts under a day.
  log = parse(exported(animal, seed, 1))
  expect run(log, hardware) == simulation.run(Setup { animal, seed, hardware })
}

// Times are on or beside a grid, so that many tie. Lifetimes may be far longer than the log.
fn any_entries(grid: Int) -> List<plain_history.Entry> {
  var entries = List<plain_history.Entry>(), now = 0
  for _ in 0..=Sim.below(20) {
    now = min(now + sim.one_of([0, 0, 1, grid - 1, grid, 3 * grid]), 99_999_999)
    record = plain_record.Record {
      written_at: now,
      kind: sim.one_of(plain_record.Kind.all),
      activity: sim.one_of(plain_record.Activity.all),
      payload: plain_record.Payload { start: 0, size: sim.one_of([1, 33, 512, 513, 1024, 2048]) },
    }

    lifetime = sim.one_of([1, 60, grid, 2 * grid, 50 * grid, 100_000_000])
    entries.push(plain_history.Entry { record, expires_at: min(now + lifetime, 100_000_000) })
  }

  entries
}

fn text_of(entries: [plain_history.Entry]) -> Text {
  var text = "written,kind,activity,bytes,expires\n"
  for entry in entries {
    plain_record.Record { written_at, kind, activity, payload } = entry.record
    text.add("{written_at},{kind},{activity},{payload.size},{entry.expires_at}\n")
  }

  text
}

fn expect_plain_answers(entries: [plain_history.Entry], hardware: Hardware) {
  (fast, slow) = (run(parse(text_of(entries)), hardware), replay_plainly(entries, hardware))
  expect differences(fast, slow) == []
}

test "a log of hours, months or years gets the plain simulator's answers" (_: u8) {
  (grid, battery_size) = sim.one_of([(3600, 100), (5 * day, 2600), (100 * day, 100_000)])
  expect_plain_answers(any_entries(grid), any_hardware(battery_size))
}

test "the report has the plain simulator's count of records outside their part" (_: u8) {
  // The parts are small, so that either or both fill up, and some batteries stop at a wake.
  bank_count = sim.one_of([2, 3, 9])
  hardware = Hardware {
    ..any_hardware(sim.one_of([1, 100])),
    bank_count,
    summary_banks: Sim.below(bank_count),
  }

  entries = any_entries(3600)
  log = parse(text_of(entries))
  text = report.text(report.log_source(log), hardware, run(log, hardware))

  count = replay_plainly(entries, hardware).planned.stored_outside
  records = if count == 1 { "1 record" } else { "{count.with_commas()} records" }
  warning = "Warning: a part of memory was full, so the planner stored {records} in the other."
  expect text.lines().filter(line => line.contains("a part of memory"))
    == if count > 0 { [warning[..]] } else { [] }
}

test "first fit's outcome is the same however many banks are set aside" (_: u8) {
  (log, hardware) = (parse(text_of(any_entries(3600))), any_hardware(100))
  other = Hardware { ..hardware, summary_banks: Sim.below(hardware.bank_count) }
  expect run(log, hardware).first_fit == run(log, other).first_fit
}

test "a log in which thousands wait for one upload gets the plain simulator's answers" {
  entries = List.filled_by(3000, at => {
    kind = plain_record.Kind.all[at % 3]
    payload = plain_record.Payload { start: 0, size: 24 }
    record = plain_record.Record { written_at: at * 25, kind, activity: :roaming, payload }
    plain_history.Entry { record, expires_at: if kind == :burst { at * 26 + 1 } else { 100_000 } }
  })

  hardware = Hardware { ..usual_hardware, bank_count: each(20, 64), battery_size: 20 }
  expect_plain_answers(entries, hardware)
}

test "a record that outlasts its repeat stays beside its later copies" {
  log = parse("written,kind,activity,bytes,expires\n0,summary,resting,2048,216000")
  hardware = Hardware { ..usual_hardware, battery_size: 100 }
  Collars { first_fit, planned } = run(log, hardware)
  expect first_fit.stored == 37 and first_fit.most_banks_on == 3
  expect planned.stored == 37 and planned.most_banks_on == 3
}
