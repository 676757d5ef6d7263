import codec
import sha256 { sha256 }
import sim
import server/scenarios { CommandResult, run_command, write_file }

fn with_tool(scene: fn()) { scenarios.run(main, autostart: false, scene) }

const wolf_report = """
  A wolf's collar (seed 1), with 64 banks of 2 KiB and a 10 mAh battery.
  A bank draws 25 µW while it's on, and takes 500 µJ to wake.

                           first fit  planner
  Battery life (days)           3.05     3.48
  Records stored              12,035   13,978
  Records dropped                  0        0
  Banks on, average             5.65     3.17
  Banks on, peak                  29       29
  Bank wakes                     474      622
  Energy (joules)
    GPS, radio, processor       92.1    105.3
    keeping banks on            37.2     23.9
    waking banks                 0.2      0.3
    writing records              0.1      0.1
    predicting                   0.0      0.1

  Gain: the planner's battery lasts 0.43 days more than first fit's (+14.3%).

  """

test "it reports both batteries, and the gain" with scenarios {
  with_tool(() => {
    expect run_command("--battery 10") == CommandResult { stdout: wolf_report }
  })
}

test "a loss is a result, and not an error" with scenarios {
  with_tool(() => {
    run = run_command("--battery 5 --animal caribou")
    expect run.exit_code == 0 and run.stderr == ""
    expect run.stdout.contains("\nLoss: the planner's battery lasts ")
  })
}

test "each option reaches the simulation" with scenarios {
  with_tool(() => {
    run = run_command("--animal bear --seed 7 --banks 1 --battery 2 --bank-power 30 --wake-cost 9")
    expect run.stdout.starts_with(
      "A bear's collar (seed 7), with 1 bank of 2 KiB and a 2 mAh battery."
    )
    expect run.stdout.contains("A bank draws 30 µW while it's on, and takes 9 µJ to wake.")
    expect run.stdout.contains("\nWarning: memory ran out.")
  })
}

test "the shares dropped follow the warning, and end the report" with scenarios {
  with_tool(() => {
    run = run_command("--animal bear --seed 227 --banks 8 --battery 2")
    expect run.exit_code == 0
    expect run.stdout.ends_with(
      "may be unfair.\nFirst fit dropped 5.11% of its records, and the planner none.\n"
    )
  })
}

test "a battery that can't wake one bank lasts no time" with scenarios {
  with_tool(() => {
    run = run_command("--battery 1 --wake-cost 1000000000")
    expect run.exit_code == 0 and run.stdout.ends_with("Tie: both batteries last equally long.\n")
  })
}

test "an option that's out of range is refused" with scenarios {
  with_tool(() => {
    expect run_command("--banks 0")
      == CommandResult { exit_code: 2, stderr: "collar: --banks must be 1 to 256 (see --help)\n" }
    for arguments in ["--banks 257", "--battery 0", "--wake-cost -1", "--animal yeti"] {
      expect run_command(arguments).exit_code == 2
    }
  })
}

test "an export is printed in place of the report, whatever the hardware" with scenarios {
  with_tool(() => {
    run = run_command("--export 1")
    expect run.exit_code == 0 and run.stderr == "" and run.stdout.count("\n") == 1 + 5022
    expect run.stdout.starts_with(
      "written,kind,activity,bytes,expires\n0,fix,resting,24,1800\n0,burst,resting,116,80\n"
    )
    expect run.stdout.ends_with("\n86396,burst,roaming,257,86428\n")
    expect run_command("--export 1 --banks 1 --battery 1 --bank-power 9999 --wake-cost 0") == run
    for other in ["--animal bear", "--seed 2"] {
      changed = run_command("--export 1 {other}")
      expect changed.exit_code == 0 and changed.stdout != run.stdout
    }
  })
}

test "an export of a caribou's day has just the bytes that it should" with scenarios {
  with_tool(() => {
    run = run_command("--animal caribou --seed 43 --export 1 --banks 2 --summary-banks 1")
    expect run.exit_code == 0 and run.stdout.size == 55_717
    expect codec.hex(sha256(run.stdout))
      == "c9739e810a7d46f7f1e4bee0795ef223d79c6fdbad00978ec2118fd799e7be0d"
  })
}

test "an export is of 1 to 1000 days" with scenarios {
  with_tool(() => {
    stderr = "collar: --export must be 1 to 1000 (see --help)\n"
    for days in [0, 1001] {
      expect run_command("--export {days}") == CommandResult { exit_code: 2, stderr }
    }
  })
}

const header = "written,kind,activity,bytes,expires\n"

test "replaying an export gives the animal's report, apart from the first line" with scenarios {
  with_tool(() => {
    own = run_command("--battery 2").stdout
    subject = "A collar replaying 5,022 records from 1 day"
    expected = CommandResult { stdout: own.replace("A wolf's collar (seed 1)", subject) }
    log = run_command("--export 1").stdout
    write_file("wolf.csv", log)
    expect run_command("--log wolf.csv --battery 2") == expected
    expect run_command("--log - --battery 2", input: log) == expected
  })
}

test "a log that starts on day 300 has a warning that each repeat idles" with scenarios {
  with_tool(() => {
    log = "{header}25920000,fix,resting,24,25921800\n26006399,fix,resting,24,26008200\n"
    expect run_command("--log -", input: log).stdout
      .ends_with("\nWarning: nothing is written for 300.00 days between one repeat and the next.\n")
  })
}

// The lines that follow a report's verdict.
fn warnings(report: Str) -> List<Str> {
  lines = report.lines()
  verdict = lines.find_last_where(line => line.is_empty()) else panic("a blank line comes first")
  copy lines[verdict + 2..]
}

test "a warning gives the wait between repeats, just if it's over a tenth" (_: u8) with scenarios {
  // The wait falls on the limit, beside it or anywhere, and on either side of a midnight.
  length = sim.one_of([1, 2, 10, 30, 1157]) * 86_400
  wait = sim.one_of([1, length / 10, length / 10 + 1, length, 1 + Sim.below(length)])
  last = length - 1 - Sim.below(min(wait, 86_400))
  first = last + wait - length
  var log = copy header
  for written in [first, first + Sim.below(last - first + 1), last] {
    log.add("{written},fix,resting,24,{written + sim.one_of([1, 35_000])}\n")
  }

  days = (F64(wait) / 86_400.0).to_fixed(2)
  warning = "Warning: nothing is written for {days} days between one repeat and the next."
  with_tool(() => {
    report = run_command("--log - --battery {sim.one_of([1, 2600])}", input: log).stdout
    expect warnings(report) == if wait > length / 10 { [warning[..]] } else { [] }
  })
}

fn refused(why: Str) -> CommandResult { CommandResult { exit_code: 2, stderr: "collar: {why}\n" } }

test "a log can't go with a made-up history's options, even at their defaults" with scenarios {
  with_tool(() => {
    write_file("log.csv", "{header}0,fix,resting,24,1800\n")
    for (option, value) in [("--animal", "wolf"), ("--seed", "1"), ("--export", "1")] {
      expect run_command("--log log.csv {option} {value}")
        == refused("--log can't be used with {option} (see --help)")
    }
  })
}

test "a log that's missing or has no records is refused" with scenarios {
  with_tool(() => {
    expect run_command("--log lost.csv")
      == refused("can't read the log: \"lost.csv\": no such file or folder")
    for input in ["", "\u{feff}", "\r\n\n", header, "\n{header}\r\n", "\u{feff}\r\n{header}\r\n"] {
      expect run_command("--log -", input) == refused("the log has no records")
    }
  })
}

test "a carriage return doesn't end the last line by itself" with scenarios {
  with_tool(() => {
    write_file("log.csv", "{header}0,fix,resting,24,1800\r\n900,fix,resting,24,1800\r")
    expect run_command("--log log.csv")
      == refused("line 3: expires must be a number from 0 to 100000000, in digits alone")
  })
}

test "the first bad line is refused, even if no battery would reach it" with scenarios {
  with_tool(() => {
    write_file(
      "log.csv",
      header + """
        0,fix,resting,24,1800

        9000000,fix,resting,24,9001800
        8999999,burst,resting,96,9000060
        9000001,fix,resting,0,9001800

        """,
    )
    expect run_command("--log log.csv --battery 1")
      == refused("line 5: written is earlier than that of the record before it")

    write_file("log.csv", "{header}0,fix,resting,24,1800\n60,burst,resting,96,60\n")
    expect run_command("--log log.csv")
      == refused("line 3: a record must expire at least a second after it's written")
  })
}

test "the help gives both of a log's options" with scenarios {
  with_tool(() => {
    help = run_command("--help").stdout
    expect help.contains("--log FILE") and help.contains("--export DAYS")
  })
}

test "the banks that are set aside are the report's third line" with scenarios {
  with_tool(() => {
    for (count, banks) in [(1, "1 bank"), (2, "2 banks"), (99, "99 banks")] {
      run = run_command("--summary-banks {count} --banks 100 --battery 1")
      expect run.exit_code == 0
      expect run.stdout.lines()[2..4] == ["The planner sets aside {banks} for summaries.", ""]
    }
  })
}

test "a summary that goes among the fixes is counted, after the verdict" with scenarios {
  with_tool(() => {
    log = "{header}0,summary,resting,2048,80000\n0,summary,resting,1,9\n86399,fix,resting,1,86400\n"
    report = run_command("--log - --banks 2 --summary-banks 1 --battery 1", input: log).stdout
    expect warnings(report)
      == ["Warning: a part of memory was full, so the planner stored 1 record in the other."]
  })
}

test "setting no banks aside changes no report, and setting some changes no export" with scenarios {
  with_tool(() => {
    expect run_command("--battery 10 --summary-banks 0") == CommandResult { stdout: wolf_report }
    expect run_command("--export 1 --summary-banks 63") == run_command("--export 1")
  })
}

test "from none to all but one of the banks can be set aside" with scenarios {
  with_tool(() => {
    why = "--summary-banks must be from 0 to one less than the number of banks (see --help)"
    for arguments in [
      "--summary-banks 64",
      "--summary-banks -1",
      "--summary-banks 1 --banks 1",
      "--banks 256 --summary-banks 256",
      "--summary-banks 64 --export 1",
      "--export 1 --summary-banks 64",
      "--summary-banks 64 --log -",
    ] {
      expect run_command(arguments) == refused(why)
    }

    for value in ["two", "1.5", "99999999999999999999", ""] {
      run = run_command("--summary-banks {value}")
      expect run.exit_code == 2 and run.stdout == "" and run.stderr.contains("--summary-banks")
    }
  })
}

test "the help gives the option that sets banks aside" with scenarios {
  with_tool(() => {
    expect run_command("--help").stdout.contains("--summary-banks N")
  })
}
