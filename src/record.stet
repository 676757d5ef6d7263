// What the collar knows about a record when it's written. That leaves out when it will expire.
import ./blocks { RecordSize }

// Whole seconds since the collar was fitted, or between two such times.
pub type Seconds = Size

pub const minute = 60
pub const hour = 60 * minute
pub const day = 24 * hour

pub type Kind = fix | burst | summary
pub type Activity = resting | roaming | running

// Seconds as a record keeps them. They reach 136 years, and the largest battery lasts under 118.
pub type Time = u32

// Records are in the same class if they're of one kind, and were written during the same activity.
pub const class_count = 9
pub type Class = u8 where it < class_count

pub fn class_of(kind: Kind, activity: Activity) -> Class { u8(Int(kind) * 3 + Int(activity)) }

// A set of classes has a bit for each.
pub type Classes = u16

pub fn only(class: Class) -> Classes { u16(1) << Int(class) }
pub fn has_class(classes: Classes, class: Class) -> Bool { (classes & only(class)) != 0 }

pub data Record { written_at: Time, payload: Payload, class: Class }

pub fn Record.kind(self) -> Kind { Kind.all[@class / 3] }
pub fn Record.activity(self) -> Activity { Activity.all[@class % 3] }

// A record's contents are `size` bytes of a fixed noise, from `start` on. Those two numbers stand
// for the bytes exactly, so they're what a bank holds, and the noise itself is never needed.
//
// The low half has the start, and a marker bit above that tells any payload from an empty cell. The
// top bits have the bytes that the record leaves spare in a bank, so one shift finds its blocks.
pub type Payload { pub readonly bits: u32 } where bits != 0

const marker: u32 = 1 << 16

// The spare bytes are fewer than a bank's 2,048, so they take 11 bits. A block has 32 bytes, so
// leaving out the lowest 5 of those bits gives the spare blocks.
const spare_bytes_shift = 32 - 11
const spare_blocks_shift = spare_bytes_shift + 5

pub fn Payload.new(start: u16, size: RecordSize) -> Payload {
  claim result.size() == size

  Payload { bits: (u32(blocks.bank_bytes - size) << spare_bytes_shift) | marker | start }
}

pub fn Payload.size(self) -> RecordSize { blocks.bank_bytes - Int(@bits >> spare_bytes_shift) }

pub fn Payload.blocks(self) -> blocks.Count {
  claim (result - 1) * blocks.block_bytes < @size() <= result * blocks.block_bytes

  blocks.per_bank - Int(@bits >> spare_blocks_shift)
}

// Returns what a cell holds, if anything.
pub fn Payload.in_cell(bits: u32) -> Payload? {
  if bits == 0 { none } else { Payload { bits } }
}
