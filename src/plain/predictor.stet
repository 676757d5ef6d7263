// Predicts a record's lifetime from how long similar ones lasted. Records are similar if they have
// the same kind and were written during the same activity.
import ./record { Record, Seconds, hour, minute }

// The designer's guess, which holds until similar records have expired.
table first_guess(kind: record.Kind) -> Seconds {
  :fix     => 30 * minute
  :burst   => minute
  :summary => 6 * hour
}

// Each lesson moves an estimate by at most about one part in this many.
const inertia = 16

// The estimates are indexed by kind, and then by activity.
pub type Predictor { estimates: List<List<Seconds>> }

pub fn Predictor.new() -> Predictor {
  Predictor {
    estimates: record.Kind.all.map(kind => record.Activity.all.map(_ => first_guess(kind))),
  }
}

pub fn Predictor.lifetime(self, of: Record) -> Seconds {
  @estimates[Int(of.kind)][Int(of.activity)]
}

// Takes a small step toward the true lifetime, so the latest lessons count for most. A mean would
// be thrown off by the rare burst that lasts a thousand times as long as the others.
pub fn Predictor.learn(edit self, expired: Record, lifetime: Seconds) {
  edit estimate = @estimates[Int(expired.kind)][Int(expired.activity)]
  step = estimate / inertia + 1
  estimate = lifetime.clamp(estimate - step, estimate + step)
}
