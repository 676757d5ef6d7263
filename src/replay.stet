// Runs a log through both collars again and again, until their batteries are empty.
//
// A log may never leave memory empty, so it can't be cut into legs. One pair takes all of it, and
// the collars pay for each second and each write as it comes.
import ./battery { Battery }
import ./collar { Collars }
import ./field_log { FieldLog }
import ./history { Entry }
import ./pair { Pair }
import ./predictor { Predictor }
import ./record { Record, Time, day }
import ./simulation { Hardware }

pub fn run(log: FieldLog, hardware: Hardware) -> Collars {
  var pair = Pair.new(hardware.bank_count, hardware.prices, Predictor.new())
  var collars = Collars.new(Battery.new(hardware.battery_size, hardware.prices))
  var next = 0, delay: Time = 0
  while collars.is_running() {
    collars.log(edit pair, delayed(log.entries[next], delay))
    next += 1
    if next == log.entries.size {
      next = 0
      delay += u32(log.days() * day)
    }
  }

  collars
}

// These sums fit, since a Time reaches 18 years past any battery's end, and a log spans under 4.
fn delayed(entry: Entry, delay: Time) -> Entry {
  record = Record { ..entry.record, written_at: entry.record.written_at + delay }
  Entry { record, expires_at: entry.expires_at + delay }
}
