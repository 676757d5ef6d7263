import ./record { Activity, Kind, Payload }

fn sample(kind: Kind, activity: Activity) -> Record {
  Record { written_at: 0, kind, activity, payload: Payload(0, 1) }
}

test "before anything has expired, the kind decides" {
  predictor = Predictor.new()
  activity = each(Activity.all)
  expect Kind.all.map(kind => predictor.lifetime(sample(kind, activity))) == [1800, 60, 21_600]
}

test "it learns any steady lifetime, and only for similar records" (lifetime: u32) {
  var predictor = Predictor.new()
  for _ in 0..400 { predictor.learn(sample(:fix, :running), lifetime) }
  expect predictor.lifetime(sample(:fix, :running)) == lifetime
  expect predictor.lifetime(sample(:fix, :resting)) == 1800
  expect predictor.lifetime(sample(:burst, :running)) == 60
}

test "one lingering record barely moves the estimate" {
  var predictor = Predictor.new()
  predictor.learn(sample(:burst, :roaming), 1000 * hour)
  expect predictor.lifetime(sample(:burst, :roaming)) == 64
}
