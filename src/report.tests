test verdict {
  100 * day, 110 * day => "Gain: the planner's battery lasts 10.00 days more than first fit's (+10.0%).\n"
  100 * day, 90 * day  => "Loss: the planner's battery lasts 10.00 days less than first fit's (-10.0%).\n"
  day, day - 1         => "Loss: the planner's battery lasts 1 second less than first fit's.\n"
  day, day + 864       => "Gain: the planner's battery lasts 0.01 days more than first fit's (+1.0%).\n"
  0, 5                 => "Gain: the planner's battery lasts 5 seconds more than first fit's.\n"
  day, day             => "Tie: both batteries last equally long.\n"
  0, 0                 => "Tie: both batteries last equally long.\n"
}

test "a loss reads just as the same gain would" (first_fit: u32, gap: u32) {
  if 0 < gap <= first_fit {
    gain = verdict(first_fit, Int(first_fit) + gap)
    expect gain.starts_with("Gain: ")
    expect verdict(first_fit, first_fit - gap)
      == gain.replace("Gain", "Loss").replace("more", "less").replace("+", "-")
  }
}

expect drop_warning(0, 0) == ""
expect drop_warning(1, 0).starts_with("Warning: ") and drop_warning(0, 1).starts_with("Warning: ")
