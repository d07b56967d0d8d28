// How large a plot is, and which stand it samples.
import json { Json }
import ./tolerances { Meters }

// What the company calls a plot or a stand.
pub type Code = Text where is_code(it), "must be 1 to 64 letters, digits, hyphens or underscores"

fn is_code(text: Str) -> Bool {
  1 <= text.size <= 64 and text.bytes.all(b => b.is_letter() or b.is_digit() or b is '-' | '_')
}

pub type Radius = Meters where 1 <= it <= 100

pub data Layout { radius_m: Radius? = none, stand: Code? = none }
pub Layout is Json
