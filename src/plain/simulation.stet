// Runs one history through two collars that differ only in their allocators.
//
// This folder is the plain simulator, which takes one record at a time and copies every byte. It
// isn't part of the command. The tests hold the fast one to its answers, so they share no code.
import ./battery { Battery, MilliampHours, Prices }
import ./collar { Collar }
import ./history { Animal, Entry, History }
import ./memory { BankCount }
import ./planner { Planner }
import ./record { Record, day }

pub data Setup {
  animal: Animal,
  seed: Int,
  bank_count: BankCount,
  summary_banks: Size,
  battery_size: MilliampHours,
  prices: Prices,
}

pub data Outcome { first_fit: Collar, planned: Collar }

// Carries on until both batteries are empty, so neither lifetime is an extrapolation.
pub fn run(setup: Setup) -> Outcome {
  claim result.first_fit.battery.prices == setup.prices
  claim result.planned.battery.prices == setup.prices
  claim result.first_fit.battery.capacity == result.planned.battery.capacity

  battery = Battery.new(setup.battery_size, setup.prices)
  planner = Planner.new(setup.prices, setup.summary_banks)
  var first_fit = Collar.new(:first_fit, setup.bank_count, battery)
  var planned = Collar.new(:planned(planner), setup.bank_count, battery)
  var history = History.new(setup.animal, setup.seed)
  while first_fit.is_running or planned.is_running {
    entry = history.next()
    first_fit.advance_and_write(entry)
    planned.advance_and_write(entry)
  }

  Outcome { first_fit, planned }
}

// Repeats a log, which has at least one record, until both batteries are empty.
pub fn replay(
  log: [Entry],
  bank_count: BankCount,
  summary_banks: Size,
  battery: Battery,
) -> Outcome {
  length = (log[log.size - 1].record.written_at / day + 1) * day
  planner = Planner.new(battery.prices, summary_banks)
  var first_fit = Collar.new(:first_fit, bank_count, battery)
  var planned = Collar.new(:planned(planner), bank_count, battery)
  var count = 0
  while first_fit.is_running or planned.is_running {
    Entry { record, expires_at } = log[count % log.size]
    later = count / log.size * length
    entry = Entry {
      record: Record { ..record, written_at: record.written_at + later },
      expires_at: expires_at + later,
    }

    first_fit.advance_and_write(entry)
    planned.advance_and_write(entry)
    count += 1
  }

  Outcome { first_fit, planned }
}
