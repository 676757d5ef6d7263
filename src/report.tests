test verdict {
  100 * day, 110 * day => "Gain: the planner's battery lasts 10.00 days more than first fit's (+10.0%).\n"
  100 * day, 90 * day  => "Loss: the planner's battery lasts 10.00 days less than first fit's (-10.0%).\n"
  day, day - 1         => "Loss: the planner's battery lasts 1 second less than first fit's.\n"
  day, day + 864       => "Gain: the planner's battery lasts 0.01 days more than first fit's (+1.0%).\n"
  0, 5                 => "Gain: the planner's battery lasts 5 seconds more than first fit's.\n"
  day, day             => "Tie: both batteries last equally long.\n"
  0, 0                 => "Tie: both batteries last equally long.\n"
}

test "a loss reads just as the same gain would" (first_fit: u32, gap: u32) {
  if 0 < gap <= first_fit {
    gain = verdict(first_fit, Int(first_fit) + gap)
    expect gain.starts_with("Gain: ")
    expect verdict(first_fit, first_fit - gap)
      == gain.replace("Gain", "Loss").replace("more", "less").replace("+", "-")
  }
}

expect drop_warning(0, 0) == ""
expect drop_warning(1, 0).starts_with("Warning: ") and drop_warning(0, 1).starts_with("Warning: ")

// Each case has the records stored, and then those dropped.
test share_dropped {
  0, 0                 => "none"
  1036, 0              => "none"
  1 << 56, 1           => "under 0.01%"
  15_607, 1            => "under 0.01%"  // This would round to 0.01%.
  10_000, 1            => "under 0.01%"
  9999, 1              => "0.01%"
  19_998, 3            => "0.01%"
  19_997, 3            => "0.02%"  // This is an exact half, as are the next two.
  19_799, 201          => "1.01%"
  737, 63              => "7.88%"
  1_847_002, 1_184_216 => "39.07%"
  1_838_249, 1_230_403 => "40.10%"
  1 << 56, 1 << 56     => "50.00%"
  1, 19_999            => "100.00%"
  0, 1                 => "100.00%"
}

test "a share is within half a hundredth, and a half goes up" (stored: u16, dropped: u16) {
  offered = Int(stored) + dropped
  if dropped > 0 and Int(dropped) * 10_000 >= offered {
    shown = share_dropped(stored, dropped)
    hundredths = shown.replace(".", "").trim_suffix("%").to_int() else panic("it's a number")
    expect -offered < 2 * (hundredths * offered - Int(dropped) * 10_000) <= offered
  }
}
