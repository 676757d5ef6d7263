// Predicts a record's lifetime from how long similar ones lasted, which are those of its class.
import ./record {
  Activity, Class, Classes, Kind, Time, class_count, class_of, has_class, hour, minute,
}

// The designer's guess, which holds until similar records have expired.
table first_guess(kind: Kind) -> Time {
  :fix     => 30 * minute
  :burst   => minute
  :summary => 6 * hour
}

// Each lesson moves an estimate by at most about one part in this many.
const inertia = 16

pub type Predictor { estimates: [Time; class_count] }

pub fn Predictor.new() -> Predictor {
  var estimates = [u32(0); class_count]
  for kind in Kind.all {
    for activity in Activity.all { estimates[class_of(kind, activity)] = first_guess(kind) }
  }

  Predictor { estimates }
}

pub fn Predictor.lifetime(self, class: Class) -> Time { @estimates[class] }

// Takes a small step toward the true lifetime, so the latest lessons count for most. A mean would
// be thrown off by the rare burst that lasts a thousand times as long as the others.
pub inline fn Predictor.learn(edit self, class: Class, lifetime: Time) {
  estimate = Int(@estimates[class])
  step = estimate / inertia + 1
  @estimates[class] = u32(Int(lifetime).clamp(estimate - step, estimate + step))
}

// A claim can't call a method that edits, so this calls `learn` on a copy.
pub fn Predictor.after_lesson(self, class: Class, lifetime: Time) -> Predictor {
  var after = self
  after.learn(class, lifetime)
  after
}

pub spec fn Predictor.agrees_with(self, other: Predictor, classes: Classes) -> Bool {
  every class: Class {
    if has_class(classes, class) { @lifetime(class) == other.lifetime(class) }
  }
}

// Returns this predictor, with another's estimates for some classes.
pub fn Predictor.taking(self, classes: Classes, other: Predictor) -> Predictor {
  claim every class: Class {
    result.lifetime(class)
      == if has_class(classes, class) { other.lifetime(class) } else { @lifetime(class) }
  }

  var mixed = self
  for class in 0..class_count {
    if has_class(classes, u8(class)) { mixed.estimates[class] = other.estimates[class] }
  }

  mixed
}
