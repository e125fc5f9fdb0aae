// Reads and writes lengths in the shopper's unit.
import unicode
import ./sizing { Millimeters }

pub table Unit | symbol: Str | micrometers: Int | accepts: Str {
  centimeters  | "cm"        | 10_000           | "50 to 200 cm"
  inches       | "in"        | 25_400           | "20 to 78 in"
}

// Any further places are dropped.
type Typed = Decimal(12)

// Reading rounds up and writing rounds down. So a number comes back as it was typed, and one that
// a chart prints as the top of a size is never too large for that size.
pub fn Unit.read(self, text: Str) -> Millimeters? {
  entry = unicode.trim(text).lower_ascii().replace(",", ".")
  digits = unicode.trim(entry.trim_suffix(@symbol))
  number = try Typed.from_float(try digits.trim_suffix(".").to_float(), :down)
  Millimeters.of((try number.units.checked_mul(@micrometers)).ceil_div(1000 * 10.pow(Typed.places)))
}

pub fn Unit.write(self, millimeters: Int) -> Text {
  tenths = millimeters * 10_000 / @micrometers
  if tenths % 10 == 0 { "{tenths / 10}" } else { "{tenths / 10}.{tenths % 10}" }
}

pub fn Unit.with_symbol(self, millimeters: Int) -> Text { "{@write(millimeters)} {@symbol}" }
