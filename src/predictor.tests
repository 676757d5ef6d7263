test "before anything has expired, the kind decides" {
  predictor = Predictor.new()
  activity = each(Activity.all)
  expect Kind.all.map(kind => predictor.lifetime(class_of(kind, activity))) == [1800, 60, 21_600]
}

test "it learns any steady lifetime, and only for similar records" (lifetime: u32) {
  var predictor = Predictor.new()
  for _ in 0..400 { predictor.learn(class_of(:fix, :running), lifetime) }
  expect predictor.lifetime(class_of(:fix, :running)) == lifetime
  expect predictor.lifetime(class_of(:fix, :resting)) == 1800
  expect predictor.lifetime(class_of(:burst, :running)) == 60
}

test "one lingering record barely moves the estimate" {
  var predictor = Predictor.new()
  predictor.learn(class_of(:burst, :roaming), 1000 * hour)
  expect predictor.lifetime(class_of(:burst, :roaming)) == 64
}

test "a lesson moves the estimate by a sixteenth and a second, and never past the lifetime" {
  // The first guess is 1,800, so the step is 113.
  (lifetime, estimate) =
    each((1, 1687), (1686, 1687), (1688, 1688), (1800, 1800), (1912, 1912), (1914, 1913))
  class = class_of(:fix, :resting)
  expect Predictor.new().after_lesson(class, u32(lifetime)).lifetime(class) == estimate
}
