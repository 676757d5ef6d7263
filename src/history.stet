// Makes up an animal's life, as the endless series of records that its collar writes.
import random
import ./blocks { RecordSize }
import ./record { Activity, Kind, Payload, Record, Seconds, Time, class_of, hour, minute }

// run_chance is how often roaming ends in a run. cover_chance is how often a satellite pass is
// missed after one that worked, and stay_chance is how often it's missed after a miss.
pub table Animal | run_chance: F64 | cover_chance: F64 | stay_chance: F64 {
  wolf           | 0.6             | 0.25              | 0.5
  caribou        | 0.02            | 0.05              | 0.2
  bear           | 0.15            | 0.4               | 0.75
}

const summary_interval = 30 * minute
const pass_interval = 6 * hour

// This share of bursts stumps the classifier, and is kept for upload. Nothing tells them from the
// others when they're written, so their predictions are always far too short.
const odd_burst_chance = 0.004

table fix_interval(activity: Activity) -> Seconds {
  :resting => 15 * minute
  :roaming => 5 * minute
  :running => 30
}

table burst_interval(activity: Activity) -> Seconds {
  :resting => 2 * minute
  :roaming => 15
  :running => 4
}

// The shortest and longest that the animal keeps at it.
table bout_range(activity: Activity) -> (Seconds, Seconds) {
  :resting => (30 * minute, 4 * hour)
  :roaming => (20 * minute, 3 * hour)
  :running => (2 * minute, 15 * minute)
}

table size_range(kind: Kind) -> (RecordSize, RecordSize) {
  :fix     => (24, 24)
  :burst   => (96, 384)
  :summary => (48, 128)
}

pub data Entry { record: Record, expires_at: Time } where expires_at > record.written_at

pub type History {
  animal: Animal,
  rng: random.Rng,
  activity: Activity = :roaming,
  bout_ends: Seconds = 0,
  next_fix: Seconds = 0,
  next_burst: Seconds = 0,
  next_summary: Seconds = summary_interval,
  next_upload: Seconds = 0,  // the next satellite pass that will get through
}

pub fn History.new(animal: Animal, seed: Int) -> History {
  History { animal, rng: random.new(seed) }
}

// Returns the next record. None is written before the one that came before it.
pub fn History.next(edit self) -> Entry {
  if @bout_ends <= min(@next_fix, min(@next_burst, @next_summary)) { @start_bout() }

  (kind, now) = @take_due()
  while @next_upload <= now { @schedule_upload() }

  (smallest, largest) = size_range(kind)
  payload = Payload(u16.wrap(@rng.next()), @rng.between(smallest, largest))
  Entry {
    record: Record { written_at: u32(now), payload, class: class_of(kind, @activity) },
    expires_at: u32(@draw_expiry(kind, now)),
  }
}

fn History.start_bout(edit self) {
  @activity = match @activity {
    :resting => :roaming
    :roaming => if @rng.chance(@animal.run_chance) { :running } else { :resting }
    :running => if @rng.chance(0.5) { :roaming } else { :resting }
  }

  @next_fix = @bout_ends
  @next_burst = @bout_ends
  (shortest, longest) = bout_range(@activity)
  @bout_ends += @rng.between(shortest, longest)
}

// Returns the kind of record that's due first and its time, and schedules the next of that kind.
fn History.take_due(edit self) -> (Kind, Seconds) {
  now = min(@next_fix, min(@next_burst, @next_summary))
  if now == @next_summary {
    @next_summary += summary_interval
    (:summary, now)
  } else if now == @next_fix {
    @next_fix += fix_interval(@activity)
    (:fix, now)
  } else {
    @next_burst += burst_interval(@activity)
    (:burst, now)
  }
}

fn History.schedule_upload(edit self) {
  @next_upload += pass_interval
  var is_missed = @rng.chance(@animal.cover_chance)
  while is_missed {
    @next_upload += pass_interval
    is_missed = @rng.chance(@animal.stay_chance)
  }
}

fn History.draw_expiry(edit self, kind: Kind, now: Seconds) -> Seconds {
  is_running = @activity == :running
  match kind {
    :summary => @next_upload
    // The track of a run is uploaded in full. Other fixes are folded into the next summary.
    :fix => if is_running { @next_upload } else { @next_summary }
    :burst if @rng.chance(odd_burst_chance) => @next_upload
    // A run's bursts are classified together once it's over, and others soon after they're taken.
    :burst => (if is_running { @bout_ends } else { now }) + @rng.between(10, 90)
  }
}
