import cli
import cores
import io
import ./battery { MilliampHours, Price, Prices }
import ./field_log { ExportDays }
import ./history { Animal }
import ./memory { BankCount }
import ./report
import ./simulation { Hardware, Setup }

// Simulates a tracking collar until its battery is empty, once with first-fit placement and once
// with records grouped by their predicted lifetimes, and reports the days gained or lost.
data Options {
  animal: Animal = :wolf,         // who wears the collar
  seed: Int = 1,                  // which made-up history to use
  banks: BankCount = 64,          // how many 2 KiB banks the memory has
  battery: MilliampHours = 2600,  // the battery's capacity, at 3.6 V
  bank_power: Price = 25,         // what a bank draws while it's on
  wake_cost: Price = 500,         // what it takes to wake a bank
  export: ExportDays?,            // print this many days of the history as a log, and no report
}

Options is cli.Cli {
  animal as "--animal",
  battery as "--battery MAH",
  bank_power as "--bank-power MICROWATTS",
  wake_cost as "--wake-cost MICROJOULES",
  export as "--export DAYS"
}

fn main() -> u8 {
  options = cli.read<Options>("collar") catch e { return cli.report(e) }
  if options.export is some(days) { return print_export(options.animal, options.seed, days) }

  hardware = Hardware {
    bank_count: options.banks,
    battery_size: options.battery,
    prices: Prices { bank_microwatts: options.bank_power, wake_microjoules: options.wake_cost },
  }

  setup = Setup { animal: options.animal, seed: options.seed, hardware }
  outcome = simulation.run(setup, cores.count())
  io.write_stdout(report.text(report.animal_subject(setup), hardware, outcome)) catch e {
    return io.report(1, "collar: the report was lost: {e}")
  }

  0
}

fn print_export(animal: Animal, seed: Int, days: ExportDays) -> u8 {
  field_log.export(animal, seed, days, lines => io.write_stdout(lines)) catch e {
    return io.report(1, "collar: the export was lost: {e}")
  }

  0
}
