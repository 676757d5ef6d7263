import cli
import cores
import io
import ./battery { MilliampHours, Price, Prices }
import ./field_log { ExportDays, FieldLog, Parser, Refusal }
import ./hardware { Hardware }
import ./history { Animal }
import ./memory { BankCount }
import ./replay
import ./report
import ./simulation { Setup }

// Simulates a tracking collar until its battery is empty, once with first-fit placement and once
// with records grouped by their predicted lifetimes, and reports the days gained or lost.
data Options {
  animal: Animal?,                // who wears the collar (wolf by default)
  seed: Int?,                     // which made-up history to use (1 by default)
  banks: BankCount = 64,          // how many 2 KiB banks the memory has
  summary_banks: Int = 0,         // how many of them the planner sets aside for summaries
  battery: MilliampHours = 2600,  // the battery's capacity, at 3.6 V
  bank_power: Price = 25,         // what a bank draws while it's on
  wake_cost: Price = 500,         // what it takes to wake a bank
  log: cli.FileOrDash?,           // replay this log in place of a made-up history
  export: ExportDays?,            // print this many days of the history as a log, and no report
}
  where log is none or animal is none, "--log can't be used with --animal",
    log is none or seed is none, "--log can't be used with --seed",
    log is none or export is none, "--log can't be used with --export",
    0 <= summary_banks < banks,
    "--summary-banks must be from 0 to one less than the number of banks"

Options is cli.Cli {
  animal as "--animal",
  summary_banks as "--summary-banks N",
  battery as "--battery MAH",
  bank_power as "--bank-power MICROWATTS",
  wake_cost as "--wake-cost MICROJOULES",
  log as "--log FILE",
  export as "--export DAYS"
}

fn main() -> u8 {
  options = cli.read<Options>("collar") catch e { return cli.report(e) }
  hardware = Hardware {
    bank_count: options.banks,
    summary_banks: options.summary_banks,
    battery_size: options.battery,
    prices: Prices { bank_microwatts: options.bank_power, wake_microjoules: options.wake_cost },
  }

  if options.log is some(file) { return print_replay(file.path(), hardware) }

  (animal, seed) = (options.animal else :wolf, options.seed else 1)
  if options.export is some(days) { return print_export(animal, seed, days) }

  setup = Setup { animal, seed, hardware }
  outcome = simulation.run(setup, cores.count())
  print_report(report.text(report.animal_source(setup), hardware, outcome))
}

// Reads standard input if there's no path.
fn read_log(path: Path?) -> FieldLog {
  var parser = Parser.new()
  io.reader_or_stdin(path).each_line(line => parser.add(line))
  parser.finish()
}

fn print_replay(path: Path?, hardware: Hardware) -> u8 {
  log = read_log(path) catch e {
    return match e {
      Refusal(:no_records) => io.report(2, "collar: the log has no records")
      Refusal(:bad_line(number, problem)) =>
        io.report(2, "collar: line {number}: {problem.message}")
      io.Error(reason) => io.report(2, "collar: can't read the log: {reason}")
    }
  }

  print_report(report.text(report.log_source(log), hardware, replay.run(log, hardware)))
}

fn print_report(text: Str) -> u8 {
  io.write_stdout(text) catch e { return io.report(1, "collar: the report was lost: {e}") }

  0
}

fn print_export(animal: Animal, seed: Int, days: ExportDays) -> u8 {
  field_log.export(animal, seed, days, lines => io.write_stdout(lines)) catch e {
    return io.report(1, "collar: the export was lost: {e}")
  }

  0
}
