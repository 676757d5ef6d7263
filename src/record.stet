// What the collar knows about a record when it's written. That leaves out when it will expire.
import ./blocks { RecordSize }

// Whole seconds since the collar was fitted, or between two such times.
pub type Seconds = Size

pub const minute = 60
pub const hour = 60 * minute
pub const day = 24 * hour

pub type Kind = fix | burst | summary
pub type Activity = resting | roaming | running

pub data Record { written_at: Seconds, kind: Kind, activity: Activity, payload: Payload }

// A record's contents are `size` bytes of a fixed noise, from `start` on. Those two numbers stand
// for the bytes exactly, so they're what a bank holds, and the noise itself is never needed.
pub type Payload { pub readonly bits: PayloadBits }

pub type PayloadBits = u32 where 1 << 16 <= it < (blocks.bank_bytes + 1) << 16

pub fn Payload.new(start: u16, size: RecordSize) -> Payload {
  claim result.size() == size

  Payload { bits: (u32(size) << 16) | start }
}

pub fn Payload.size(self) -> RecordSize { @bits >> 16 }

pub fn Payload.blocks(self) -> blocks.Count { blocks.needed_for(@size()) }
