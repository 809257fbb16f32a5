// Readouts as a user writes them. A test starts from one, and changes just what it's about.
import json { Json }
import server/scenarios { write_file }
import ../grid { Rounding }

pub type Number = Decimal(6)

pub data Step { from: Number? = none, step: Number, max_error: Number? = none }
pub data Span { min: Number, max: Number }

// A field that's none is left out of the file.
pub data Readout {
  name: Text,
  column: Text? = none,
  unit: Text? = none,
  rounding: Rounding,
  exact_zero: Bool? = none,
  max_error: Number? = none,
  steps: List<Step> = [Step { step: 1 }],
  hysteresis: List<Number>? = none,
  span: Span? = none,
  min_shown: Number? = none,
  max_shown: Number? = none,
}

data RulesFile is Json { readouts: List<Readout> }

pub fn rules_text(readouts: [Readout]) -> Text { json.encode(RulesFile { readouts }) }

pub fn write_rules(readouts: [Readout]) { write_file("rules.json", rules_text(readouts)) }

pub const range = Readout { name: "range", unit: "km", rounding: :never_overstate, max_error: 3 }
pub const speed = Readout { name: "speed", rounding: :never_understate, max_error: 2 }

pub const battery = Readout {
  name: "battery",
  rounding: :nearest,
  max_error: 2,
  min_shown: 0,
  max_shown: 100,
}
