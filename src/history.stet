// Makes up an animal's life, as the endless series of records that its collar writes.
import random
import ./blocks { RecordSize }
import ./record {
  Activity, Classes, Kind, Payload, Record, Seconds, Time, class_of, has_class, hour, minute, only,
}

// run_chance is how often roaming ends in a run. cover_chance is how often a satellite pass is
// missed after one that worked, and stay_chance is how often it's missed after a miss.
pub table Animal | run_chance: F64 | cover_chance: F64 | stay_chance: F64 {
  wolf           | 0.6             | 0.25              | 0.5
  caribou        | 0.02            | 0.05              | 0.2
  bear           | 0.15            | 0.4               | 0.75
}

const summary_interval = 30 * minute
const pass_interval = 6 * hour

// This share of bursts stumps the classifier, and is kept for upload. Nothing tells them from the
// others when they're written, so their predictions are always far too short.
const odd_burst_chance = 0.004

table fix_interval(activity: Activity) -> Seconds {
  :resting => 15 * minute
  :roaming => 5 * minute
  :running => 30
}

table burst_interval(activity: Activity) -> Seconds {
  :resting => 2 * minute
  :roaming => 15
  :running => 4
}

// The shortest and longest that the animal keeps at it.
table bout_range(activity: Activity) -> (Seconds, Seconds) {
  :resting => (30 * minute, 4 * hour)
  :roaming => (20 * minute, 3 * hour)
  :running => (2 * minute, 15 * minute)
}

table size_range(kind: Kind) -> (RecordSize, RecordSize) {
  :fix     => (24, 24)
  :burst   => (96, 384)
  :summary => (48, 128)
}

pub data Entry { record: Record, expires_at: Time } where expires_at > record.written_at

// Whether these records are written in order of time, and within these limits.
pub spec fn are_in_order(entries: [Entry], earliest: Int, latest: Int) -> Bool {
  (every entry in entries { earliest <= entry.record.written_at <= latest })
    and every at in 1..entries.size {
      entries[at - 1].record.written_at <= entries[at].record.written_at
    }
}

pub type History {
  animal: Animal,
  rng: random.Rng,
  activity: Activity = :roaming,
  bout_ends: Seconds = 0,
  next_fix: Seconds = 0,
  next_burst: Seconds = 0,
  next_summary: Seconds = summary_interval,
  next_upload: Seconds = 0,  // the next satellite pass that will get through
}
  claim @bout_ends > 0 or @next_summary == summary_interval

pub fn History.new(animal: Animal, seed: Int) -> History {
  History { animal, rng: random.new(seed) }
}

// Whether two histories will go on to write the same records. An Rng has no `==`.
pub fn History.is_same(self, other: History) -> Bool {
  claim result == identical(self, other)

  (@animal, @activity, @bout_ends) == (other.animal, other.activity, other.bout_ends)
    and (@next_fix, @next_burst) == (other.next_fix, other.next_burst)
    and (@next_summary, @next_upload) == (other.next_summary, other.next_upload)
    and @rng.stand_in() == other.rng.stand_in()
}

// When the next half hour begins.
pub fn History.time(self) -> Seconds {
  if @bout_ends == 0 { 0 } else { @next_summary }
}

// No record so far expires after this. One that isn't waiting for an upload is gone by the end of
// the next half hour.
pub spec fn History.last_expiry(self) -> Int { max(@next_upload, @time() + summary_interval) }

// Whether a run that's under way at this time is as short as runs are.
fn History.ends_any_run_by(self, time: Seconds) -> Bool {
  @activity != :running or @bout_ends <= time + bout_range(:running).1
}

// Whether the last half hour, whose entries these are, ends with an upload that leaves no record
// alive. Any earlier record that wasn't waiting for that upload is long gone.
pub fn History.is_quiet(self, last_half_hour: [Entry]) -> Bool {
  @next_upload == @next_summary and last_half_hour.all(entry => entry.expires_at <= @next_upload)
}

// Replaces the entries with those of the next half hour, in the order that they're written.
// Returns a set that has all of their classes.
pub simd fn History.write_half_hour(edit self, edit entries: List<Entry>) -> Classes {
  require @time() == @bursts_end() <= @next_burst, @ends_any_run_by(@time())
  claim @time() == (old self).time() + summary_interval
  claim are_in_order(entries, (old self).time(), @time())
  claim every entry in entries { has_class(result, entry.record.class) }
  claim @next_upload >= old @next_upload
  claim every entry in entries { entry.expires_at <= @last_expiry() }

  entries.clear()
  var classes: Classes = 0
  loop {
    invariant are_in_order(entries, (old self).time(), @bursts_end())
    invariant (old self).time() <= @bursts_end() <= @next_burst
    invariant @next_summary == (old self).time() + summary_interval
      or (@next_summary == (old self).time() and @bout_ends > 0 and @bursts_end() == @next_summary)
    invariant every entry in entries { has_class(classes, entry.record.class) }
    invariant @next_upload >= old @next_upload and @ends_any_run_by(@bursts_end())
    invariant every entry in entries {
      entry.expires_at <= max(@next_upload, (old self).time() + 2 * summary_interval)
    }

    entry = @next_fix_or_summary()
    entries.push(entry)
    classes |= only(entry.record.class) | only(class_of(:burst, @activity))
    until = @bursts_end()
    @write_bursts(until, edit entries)
    if until == @next_summary { return classes }
  }
}

// Moves on to the first half hour that begins at this time or later, drawing the same numbers as
// writing would. Only the summaries on the way are passed on.
pub inline fn History.skip_to(edit self, time: Seconds, note_summary: fn(Entry)) {
  while @time() < time {
    loop {
      entry = @next_fix_or_summary()
      if entry.record.kind() == :summary { note_summary(entry) }

      until = @bursts_end()
      @skip_bursts(until)
      if until == @next_summary { break }
    }
  }
}

// Returns when the next record that isn't a burst is due. It goes before a burst of that second.
fn History.bursts_end(self) -> Seconds { min(@next_summary, min(@next_fix, @bout_ends)) }

// Returns the next record, once the bursts before it are written. A bout begins with a fix, and a
// summary goes before a fix of the same second.
inline fn History.next_fix_or_summary(edit self) -> Entry {
  claim result.record.written_at == (old self).bursts_end() <= @bursts_end()
  claim @next_burst >= min(old @next_burst, result.record.written_at)
  claim @bout_ends > 0 and @next_upload >= old @next_upload
  claim result.expires_at <= max(@next_upload, @next_summary)
  claim if (old self).ends_any_run_by(result.record.written_at) {
    @ends_any_run_by(result.record.written_at)
  }

  claim @next_summary
    == old @next_summary
      + if result.record.written_at == old @next_summary { summary_interval } else { 0 }

  now = @bursts_end()
  if now == @bout_ends { @start_bout() }

  kind: Kind = if now == @next_summary { :summary } else { :fix }
  if kind == :summary {
    @next_summary += summary_interval
  } else {
    @next_fix += fix_interval(@activity)
  }

  while @next_upload <= now { @schedule_upload() }

  // The track of a run is uploaded in full. Other fixes are folded into the next summary.
  is_uploaded = kind == :summary or @activity == :running
  payload = draw_payload(edit @rng, kind)
  Entry {
    record: Record { written_at: u32(now), payload, class: class_of(kind, @activity) },
    expires_at: u32(if is_uploaded { @next_upload } else { @next_summary }),
  }
}

inline fn History.write_bursts(edit self, until: Seconds, edit entries: List<Entry>) {
  claim every entry in entries[old entries.size..] {
    entry.expires_at <= max(@next_upload, until + summary_interval) or not @ends_any_run_by(until)
  }

  claim @next_burst >= until and (old entries).is_prefix_of(entries)
  claim are_in_order(entries[old entries.size..], old @next_burst, until)
  claim every entry in entries[old entries.size..] {
    entry.record.class == class_of(:burst, @activity)
  }

  class = class_of(:burst, @activity)
  interval = u32(burst_interval(@activity))

  // A run's bursts are classified together once it's over, and others soon after they're taken.
  held_until = if @activity == :running { u32(@bout_ends) } else { 0 }
  var rng = @rng, now = u32(@next_burst)
  while now < until {
    invariant are_in_order(entries[old entries.size..], @next_burst, min(now, until))

    payload = draw_payload(edit rng, :burst)
    expires_at = if is_odd_burst(edit rng) {
      u32(@next_upload)
    } else {
      max(now, held_until) + draw_delay(edit rng)
    }

    entries.push(Entry { record: Record { written_at: now, payload, class }, expires_at })
    now += interval
  }

  @rng = rng
  @next_burst = now
}

inline fn History.skip_bursts(edit self, until: Seconds) {
  interval = burst_interval(@activity)
  var rng = @rng, now = @next_burst
  while now < until {
    _ = draw_payload(edit rng, :burst)
    if not is_odd_burst(edit rng) { _ = draw_delay(edit rng) }
    now += interval
  }

  @rng = rng
  @next_burst = now
}

// How long a burst takes to classify.
inline fn draw_delay(edit rng: random.Rng) -> Time { u32(draw_between(edit rng, 10, 90)) }

inline fn draw_payload(edit rng: random.Rng, kind: Kind) -> Payload {
  (smallest, largest) = size_range(kind)
  Payload(u16.wrap(rng.next()), draw_between(edit rng, smallest, largest))
}

// This is `rng.between(low, high)`, in a form that leaves little to do if the result isn't used.
inline fn draw_between(edit rng: random.Rng, low: Size, high: Size) -> Int {
  require low <= high
  claim low <= result <= high

  count = u64(high - low + 1)
  var draw = rng.next()
  while draw *% count < (0 -% count) % count { draw = rng.next() }
  low + Int(draw.mul_high(count))
}

// This is `rng.chance(odd_burst_chance)`, without making a float of the draw's top 53 bits.
inline fn is_odd_burst(edit rng: random.Rng) -> Bool { rng.next() < odd_burst_draws }

const odd_burst_draws: u64 =
  u64((odd_burst_chance * F64(1 << 53)).ceil().to_int() else panic("a chance is at most 1")) << 11

fn History.start_bout(edit self) {
  @activity = match @activity {
    :resting => :roaming
    :roaming => if @rng.chance(@animal.run_chance) { :running } else { :resting }
    :running => if @rng.chance(0.5) { :roaming } else { :resting }
  }

  @next_fix = @bout_ends
  @next_burst = @bout_ends
  (shortest, longest) = bout_range(@activity)
  @bout_ends += @rng.between(shortest, longest)
}

fn History.schedule_upload(edit self) {
  @next_upload += pass_interval
  var is_missed = @rng.chance(@animal.cover_chance)
  while is_missed {
    @next_upload += pass_interval
    is_missed = @rng.chance(@animal.stay_chance)
  }
}
