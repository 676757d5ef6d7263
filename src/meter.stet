// Adds up what one collar uses, so that its battery can pay for days of records at once.
import ./battery { Usage, Write }
import ./blocks { Count }
import ./record { Seconds, Time }

pub type Meter {
  // The times at which banks powered down, less those at which they woke.
  pub readonly bank_seconds: Int = 0,
  pub readonly wakes: Size = 0,
  pub readonly dropped: Size = 0,
  pub readonly blocks_dropped: Size = 0,
  most_banks_on: Size = 0,
}

pub fn Meter.new() -> Meter { Meter {} }

pub fn Meter.note_drop(edit self, blocks: Count) {
  @dropped += 1
  @blocks_dropped += blocks
}

pub inline fn Meter.note_wake(edit self, now: Time, banks_on: Size) {
  @bank_seconds -= now
  @wakes += 1
  @most_banks_on = max(@most_banks_on, banks_on)
}

pub inline fn Meter.note_power_down(edit self, now: Time) { @bank_seconds += now }

// What a collar did with one record that it had room for. Only the planner has parts of memory, so
// only its records can be outside their own.
pub data Receipt { write: Write, is_outside: Bool }

// What a collar did with a stretch of the history.
pub data Tally {
  bank_seconds: Size,
  wakes: u32,
  blocks_written: u32,
  stored: u32,
  stored_outside: u32,
  dropped: u32,
  most_banks_on: u16,
}

pub data Offered { records: Size = 0, blocks: Size = 0 }

// Reads the meter, once these records have been offered and every bank is off again. Only the
// allocator knows how many it stored outside their own part of memory.
pub fn Meter.tally(self, offered: Offered, stored_outside: Size) -> Tally {
  claim result.bank_seconds == @bank_seconds and result.wakes == @wakes
  claim result.blocks_written == offered.blocks - @blocks_dropped
  claim result.stored == offered.records - @dropped and result.dropped == @dropped
  claim result.stored_outside == stored_outside

  Tally {
    bank_seconds: @bank_seconds,
    wakes: u32(@wakes),
    blocks_written: u32(offered.blocks - @blocks_dropped),
    stored: u32(offered.records - @dropped),
    stored_outside: u32(stored_outside),
    dropped: u32(@dropped),
    most_banks_on: u16(@most_banks_on),
  }
}

pub fn Tally.usage(self, seconds: Seconds, was_predicted: Bool) -> Usage {
  Usage {
    seconds,
    bank_seconds: @bank_seconds,
    wakes: @wakes,
    blocks_written: @blocks_written,
    predictions: if was_predicted { @stored } else { 0 },
  }
}
