// What the collar knows about a record when it's written. That leaves out when it will expire.
import random
import ./bank { RecordSize, bank_bytes }

// Whole seconds since the collar was fitted, or between two such times.
pub type Seconds = Size

pub const minute = 60
pub const hour = 60 * minute
pub const day = 24 * hour

pub type Kind = fix | burst | summary
pub type Activity = resting | roaming | running

pub data Record { written_at: Seconds, kind: Kind, activity: Activity, payload: Payload }

// A record's contents are a stretch of noise, so that they can be checked later without a copy.
pub data Payload { start: u16, size: RecordSize }

const noise: List<u8> = make_noise()

fn make_noise() -> List<u8> {
  var rng = random.new(0)
  rng.bytes((1 << 16) + bank_bytes)
}

pub fn Payload.bytes(self) -> [u8] { noise[@start..Int(@start) + @size] }
