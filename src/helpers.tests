// What several modules' tests share. Their comparison with src/plain is test/plain_answers.stet.
import ./battery { Prices }
import ./field_log { ExportDays, FieldLog, Parser }
import ./hardware { Hardware }
import ./history { Animal, History }
import ./leg { Checkpoint }
import ./predictor { Predictor }

pub const usual_prices = Prices { bank_microwatts: 25, wake_microjoules: 500 }
pub const usual_hardware = Hardware { bank_count: 64, battery_size: 2600, prices: usual_prices }

pub fn first_checkpoint(animal: Animal, seed: Int) -> Checkpoint {
  Checkpoint { history: History.new(animal, seed), predictor: Predictor.new() }
}

pub fn exported(animal: Animal, seed: Int, days: ExportDays) -> Text {
  var text = ""
  field_log.export(animal, seed, days, piece => text.add(piece))
  text
}

pub fn parse(text: [u8]) -> FieldLog {
  var parser = Parser.new()
  for line in text.split('\n') { parser.add(line) }
  parser.finish()
}
