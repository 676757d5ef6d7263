// Proves that collars which pay for each record's receipt are paying by the one rule.
part of collar

// Whether a collar has paid for just what a receipt says, or has stopped without paying.
spec fn Collar.has_settled(self, was: Collar, receipt: Receipt?) -> Bool {
  if not @is_running { return self == Collar { ..was, is_running: false } }

  Receipt { write, is_outside } = receipt
    else return was.is_running
      and @battery == was.battery
      and (@stored, @stored_outside) == (was.stored, was.stored_outside)
      and @dropped == was.dropped + 1

  (used, had_used) = (@battery.usage, was.battery.usage)
  was.is_running
    and (used.seconds, used.bank_seconds) == (had_used.seconds, had_used.bank_seconds)
    and used.wakes == had_used.wakes + Int(write.woke_bank)
    and used.blocks_written == had_used.blocks_written + write.blocks
    and used.predictions == had_used.predictions + Int(write.was_predicted)
    and @stored == was.stored + 1
    and @stored_outside == was.stored_outside + Int(is_outside)
    and @dropped == was.dropped
}

// Collars that kept up with a pair still do, once they have settled the receipts of its next write.
proof fn keep_up_with_write(
  unpaid: Collars,
  collars: Collars,
  earlier: Pair,
  pair: Pair,
  entry: Entry,
  stored: Stored,
) {
  require unpaid.have_reached(pair.now), pair.hardware() == earlier.hardware()
  require pair.first_fit_ledger.is_after_offer(
    earlier.first_fit_ledger,
    entry,
    stored.first_fit is not none,
  )
  require pair.planned_ledger.is_after_offer(
    earlier.planned_ledger,
    entry,
    stored.planned is not none,
  )
  require is_receipt_of(stored.first_fit, pair.first_fit_ledger.offers, :first_fit)
  require is_receipt_of(stored.planned, pair.planned_ledger.offers, :planner(pair.hardware()))
  require collars.first_fit.has_settled(unpaid.first_fit, stored.first_fit)
  require collars.planned.has_settled(unpaid.planned, stored.planned)
  claim collars.first_fit.is_after_offer(unpaid.first_fit, pair.now)
  claim collars.planned.is_after_offer(unpaid.planned, pair.now)
  claim every before: Collars {
    if unpaid.keep_up_with(earlier, before) { collars.keep_up_with(pair, before) }
  }

  stays_paid_up(
    unpaid.first_fit, collars.first_fit, earlier.first_fit_ledger, pair.first_fit_ledger, entry,
    stored.first_fit, :first_fit,
  )
  stays_paid_up(
    unpaid.planned,
    collars.planned,
    earlier.planned_ledger,
    pair.planned_ledger,
    entry,
    stored.planned,
    :planner(pair.hardware()),
  )
}

// A collar stays paid up if it pays for just what one more record adds, or has stopped without it.
proof fn stays_paid_up(
  was: Collar,
  collar: Collar,
  earlier: Ledger,
  later: Ledger,
  entry: Entry,
  receipt: Receipt?,
  allocator: Allocator,
) {
  require later.is_after_offer(earlier, entry, receipt is not none)
  require is_receipt_of(receipt, later.offers, allocator)
  require was.has_reached(later.now), collar.has_settled(was, receipt)
  claim every before: Collar {
    if was.is_paid_up(before, earlier.offers, allocator) {
      collar.is_paid_up(before, later.offers, allocator)
    }
  }

  ledger.counts_offer(earlier, later, entry, receipt is not none)
}
