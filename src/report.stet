// Words the outcome of a simulation.
import unicode
import ./blocks { bank_bytes }
import ./collar { Collar, Collars }
import ./field_log { FieldLog }
import ./hardware { Hardware }
import ./record { Seconds, day }
import ./simulation { Setup }

// What a report says of where its records came from. The subject begins the first line, and a log's
// warning of its pause follows the verdict.
pub data Source { subject: Text, pause_warning: Text = "" }

pub fn text(source: Source, hardware: Hardware, outcome: Collars) -> Text {
  claim result.ends_with(
    verdict(outcome.first_fit.battery.usage.seconds, outcome.planned.battery.usage.seconds)
      + source.pause_warning
      + outside_warning(outcome.planned.stored_outside)
      + drop_warning(outcome.first_fit.dropped, outcome.planned.dropped)
      + drop_shares(outcome.first_fit, outcome.planned)
  )

  Collars { first_fit, planned } = outcome
  heading(source.subject, hardware)
    + set_aside(hardware.summary_banks)
    + "\n"
    + comparison(outcome)
    + "\n"
    + verdict(first_fit.battery.usage.seconds, planned.battery.usage.seconds)
    + source.pause_warning
    + outside_warning(planned.stored_outside)
    + drop_warning(first_fit.dropped, planned.dropped)
    + drop_shares(first_fit, planned)
}

pub fn animal_source(setup: Setup) -> Source {
  Source { subject: "A {setup.animal}'s collar (seed {setup.seed})" }
}

pub fn log_source(log: FieldLog) -> Source {
  // It warns just when the pause is over a tenth of the log's length.
  claim if log.pause() > log.days() * 86_400 / 10 {
    result.pause_warning.starts_with("Warning: nothing is written for ")
  } else {
    result.pause_warning == ""
  }

  records = counted(log.entries.size, "record")
  Source {
    subject: "A collar replaying {records} from {counted(log.days(), "day")}",
    pause_warning: pause_warning(log.pause(), log.days() * day),
  }
}

fn counted(count: Size, noun: Str) -> Text {
  if count == 1 { "1 {noun}" } else { "{count.with_commas()} {noun}s" }
}

fn heading(subject: Str, hardware: Hardware) -> Text {
  banks = hardware.bank_count.with_noun("bank", "banks")
  """
    {subject}, with {banks} of {bank_bytes / 1024} KiB and a {hardware.battery_size} mAh battery.
    A bank draws {hardware.prices.bank_microwatts} µW while it's on, and takes {hardware.prices.wake_microjoules} µJ to wake.

    """
}

fn set_aside(summary_banks: Size) -> Text {
  if summary_banks == 0 { return "" }

  "The planner sets aside {counted(summary_banks, "bank")} for summaries.\n"
}

fn comparison(outcome: Collars) -> Text {
  rows: List<List<Text>> = [
    ["", "first fit", "planner"],
    row(outcome, "Battery life (days)", collar => days(collar.battery.usage.seconds)),
    row(outcome, "Records stored", collar => collar.stored.with_commas()),
    row(outcome, "Records dropped", collar => collar.dropped.with_commas()),
    row(outcome, "Banks on, average", average_banks_on),
    row(outcome, "Banks on, peak", collar => collar.most_banks_on.with_commas()),
    row(outcome, "Bank wakes", collar => collar.battery.usage.wakes.with_commas()),
    ["Energy (joules)"],
    row(outcome, "  GPS, radio, processor", collar => joules(collar.battery.spending().base)),
    row(outcome, "  keeping banks on", collar => joules(collar.battery.spending().banks)),
    row(outcome, "  waking banks", collar => joules(collar.battery.spending().waking)),
    row(outcome, "  writing records", collar => joules(collar.battery.spending().writing)),
    row(outcome, "  predicting", collar => joules(collar.battery.spending().predicting)),
  ]

  unicode.format_table(rows, [:left, :right, :right])
}

fn row(outcome: Collars, label: Str, cell: fn(Collar) -> Text) -> List<Text> {
  [label, cell(outcome.first_fit), cell(outcome.planned)]
}

fn average_banks_on(collar: Collar) -> Text {
  usage = collar.battery.usage
  if usage.seconds == 0 { "-" } else { (F64(usage.bank_seconds) / F64(usage.seconds)).to_fixed(2) }
}

fn days(time: Seconds) -> Text { (F64(time) / F64(day)).to_fixed(2) }

fn joules(microjoules: Size) -> Text { (F64(microjoules) / 1_000_000.0).to_fixed(1) }

// A gain and a loss share one sentence, so that neither can be played down.
fn verdict(first_fit: Seconds, planned: Seconds) -> Text {
  claim if planned > first_fit { result.starts_with("Gain: ") }
  claim if planned < first_fit { result.starts_with("Loss: ") }
  claim if planned == first_fit { result.starts_with("Tie: ") }

  if planned == first_fit { return "Tie: both batteries last equally long.\n" }

  (label, direction, sign) = if planned > first_fit {
    ("Gain", "more", "+")
  } else {
    ("Loss", "less", "-")
  }

  gap = (planned - first_fit).abs()
  amount = if gap < day / 100 { gap.with_noun("second", "seconds") } else { "{days(gap)} days" }
  is_share_shown = first_fit > 0 and gap * 1000 >= first_fit
  share = if is_share_shown {
    " ({sign}{(100.0 * F64(gap) / F64(first_fit)).to_fixed(1)}%)"
  } else {
    ""
  }

  "{label}: the planner's battery lasts {amount} {direction} than first fit's{share}.\n"
}

fn pause_warning(pause: Seconds, length: Seconds) -> Text {
  if pause * 10 <= length { return "" }

  "Warning: nothing is written for {days(pause)} days between one repeat and the next.\n"
}

fn outside_warning(count: Size) -> Text {
  claim if count > 0 { result.starts_with("Warning: a part of memory ") } else { result == "" }

  if count == 0 { return "" }

  records = counted(count, "record")
  "Warning: a part of memory was full, so the planner stored {records} in the other.\n"
}

fn drop_warning(first_fit: Size, planned: Size) -> Text {
  claim if first_fit + planned > 0 { result.starts_with("Warning: ") } else { result == "" }

  if first_fit == 0 and planned == 0 { return "" }

  "Warning: memory ran out. Dropped records cost no energy, so the comparison may be unfair.\n"
}

// The table's counts cover lives of different lengths, so only shares can be compared.
fn drop_shares(first_fit: Collar, planned: Collar) -> Text {
  claim if first_fit.dropped + planned.dropped > 0 {
    result
      == "First fit dropped {share_dropped(first_fit.stored, first_fit.dropped)} of its records, "
        + "and the planner {share_dropped(planned.stored, planned.dropped)}.\n"
  } else {
    result == ""
  }

  if first_fit.dropped == 0 and planned.dropped == 0 { return "" }

  first_fit_share = share_dropped(first_fit.stored, first_fit.dropped)
  planned_share = share_dropped(planned.stored, planned.dropped)
  "First fit dropped {first_fit_share} of its records, and the planner {planned_share}.\n"
}

fn share_dropped(stored: Size, dropped: Size) -> Text {
  // Not even one dropped record is hidden.
  claim (result == "none") == (dropped == 0) and result != "0.00%"

  if dropped == 0 { return "none" }

  offered = stored + dropped
  if i128(dropped) * 10_000 < offered { return "under 0.01%" }

  hundredths = dropped.mul_div(10_000, offered, :half_up) else never
  "{hundredths / 100}.{(hundredths % 100).zero_pad(2)}%"
}
