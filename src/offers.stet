// Offers a record to one collar's allocator, which stores it or has it counted as dropped, and says
// what that collar owes for it. When records expire is up to src/pair.stet.
import ./battery { Write }
import ./history { Entry }
import ./ledger { Ledger, follows_offer }
import ./memory { Address, Memory, bank_of }
import ./meter { Receipt }
import ./planner { Placement, Planner }
import ./record { Time }
import ./tags { nowhere }

// Returns where first fit put a record, or `nowhere`. That goes into a tag as it is, while an
// optional would have to be kept through the planner's search, which slows every record.
pub inline fn offer_first_fit(
  edit memory: Memory,
  edit ledger: ProofOnly<Ledger>,
  entry: Entry,
) -> Int {
  proved require ledger.is_ready_for(entry, memory)
  claim 0 <= result <= nowhere and (result == nowhere) == (Address.of(result) is none)
  claim is_after_offer(memory, ledger, old memory, old ledger, entry, Address.of(result))
  claim if Address.of(result) is some(address) {
    (old memory).is_full_below(bank_of(address), entry.record.payload.blocks())
  }

  lowest = memory.store_first_fit(entry.record.payload, entry.record.written_at) else {
    memory.drop(entry.record.payload)
    nowhere
  }

  proof follows_offer(ledger, old memory, memory, entry, Address.of(lowest))
  ledger = proof_only(ledger.after_offer(entry, Address.of(lowest)))
  lowest
}

// Returns where the planner put a record, or none if it was dropped, and so will have no tag.
pub inline fn offer_planned(
  edit planner: Planner,
  edit memory: Memory,
  edit ledger: ProofOnly<Ledger>,
  entry: Entry,
  lifetime: Time,
) -> Placement? {
  proved require ledger.is_ready_for(entry, memory) and planner.is_current(memory)
  claim is_after_offer(memory, ledger, old memory, old ledger, entry, result?.address)
    and planner.is_current(memory)
  claim if result is some(placed) {
    (old planner).allows(old memory, entry.record, bank_of(placed.address))
      and placed.is_outside != planner.hardware.is_meant_for(entry.record, bank_of(placed.address))
  }

  claim planner.stored_outside == old planner.stored_outside + Int(result?.is_outside else false)

  placed = planner.store(edit memory, entry.record, lifetime)
  if placed is none { memory.drop(entry.record.payload) }

  proof follows_offer(ledger, old memory, memory, entry, placed?.address)
  ledger = proof_only(ledger.after_offer(entry, placed?.address))
  placed
}

// Returns the receipt for a record that first fit has just been offered.
pub inline fn first_fit_receipt(memory: Memory, entry: Entry, lowest: Int) -> Receipt? {
  address = try Address.of(lowest)
  Receipt { write: write_at(memory, address, entry, was_predicted: false), is_outside: false }
}

// Returns the receipt for a record that the planner has just been offered.
pub inline fn planned_receipt(memory: Memory, entry: Entry, placed: Placement?) -> Receipt? {
  Placement { address, is_outside } = try placed
  Receipt { write: write_at(memory, address, entry, was_predicted: true), is_outside }
}

inline fn write_at(memory: Memory, address: Address, entry: Entry, was_predicted: Bool) -> Write {
  payload = entry.record.payload
  Write { blocks: payload.blocks(), woke_bank: memory.holds_only(address, payload), was_predicted }
}

// What an offer does to either collar's memory and ledger.
pub spec fn is_after_offer(
  memory: Memory,
  ledger: Ledger,
  old_memory: Memory,
  old_ledger: Ledger,
  entry: Entry,
  address: Address?,
) -> Bool {
  identical(ledger, old_ledger.after_offer(entry, address))
    and memory.bank_count == old_memory.bank_count
    and ledger.describes(memory)
    and ledger.is_safe_in(memory)
    and ledger.is_metered_by(memory)
    and (address is none) == old_memory.is_full(entry.record.payload.blocks())
    and (if address is some(at) { old_ledger.live.get(at) is none })
    and (if address is some(at) {
      Int(memory.holds_only(at, entry.record.payload))
        == memory.meter.wakes - old_memory.meter.wakes
    })
    and memory.banks_on - memory.meter.wakes == old_memory.banks_on - old_memory.meter.wakes
}
