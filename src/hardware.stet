// All that a designer chooses about a collar. Code that needs any of it takes the whole, so a new
// setting is added here, in src/main.stet and where it's used.
import ./battery { Battery, MilliampHours, Prices }
import ./memory { BankCount, BankId, max_banks }
import ./record { Record }

// How many of the highest banks the planner sets aside for summaries. With 0, memory is undivided.
pub type SummaryBanks = Int where 0 <= it < max_banks

pub data Hardware {
  bank_count: BankCount,
  summary_banks: SummaryBanks = 0,
  battery_size: MilliampHours,
  prices: Prices,
} where summary_banks < bank_count

pub fn Hardware.full_battery(self) -> Battery { Battery.new(@battery_size, @prices) }

// Whether a bank is in the part of the planner's memory that's meant for a record's kind.
pub spec fn Hardware.is_meant_for(self, record: Record, bank: BankId) -> Bool {
  is_set_aside = bank >= @bank_count - @summary_banks
  @summary_banks == 0 or is_set_aside == (record.kind() == :summary)
}
