// Reads and writes lengths in the shopper's unit.
import unicode
import ./bodies { Millimeters }

pub table Unit | symbol: Str | micrometers: Int | accepts: Str {
  centimeters  | "cm"        | 10_000           | "50 to 200 cm"
  inches       | "in"        | 25_400           | "20 to 78 in"
}

// Any further places are dropped.
type Typed = Decimal(12)

// Reading rounds up and writing rounds down. So a number comes back as it was typed, and one that
// a chart prints as the top of a size is never too large for that size.
pub fn Unit.read(self, text: Str) -> Millimeters? {
  entry = unicode.trim(text).lower_ascii().replace(",", ".")
  number = try match self {
    :centimeters => read_decimal(entry.trim_suffix(@symbol))
    :inches => read_inches(entry)
  }

  Millimeters.of((try number.units.checked_mul(@micrometers)).ceil_div(1000 * 10.pow(Typed.places)))
}

fn read_decimal(text: Str) -> Typed? {
  Typed.from_float(try unicode.trim(text).trim_suffix(".").to_float(), :down)
}

// Phones and word processors curl a quote, and the last of these is the true inch mark.
const inch_suffixes: List<Str> = [Unit.inches.symbol, `"`, "”", "\u{2033}"]

fn read_inches(entry: Str) -> Typed? {
  number = entry.trim_suffix(inch_suffixes.first_where(it => entry.ends_with(it)) else "")
  read_decimal(number) else read_with_fraction(number)
}

// As in "36 1/2" or "36½".
fn read_with_fraction(text: Str) -> Typed? {
  spelled = text.replace("¼", " 1/4 ").replace("½", " 1/2 ").replace("¾", " 3/4 ")
  [whole, fraction] = unicode.words(spelled) else return none
  (above, below) = fraction.cut('/')
  (top, bottom) = (try above.parse_digits(10), try (try below).parse_digits(10))
  if bottom is not 2 | 4 | 8 or top >= bottom { return none }
  read_decimal("{try whole.parse_digits(10)}.{(1000 * top / bottom).zero_pad(3)}")
}

pub fn Unit.write(self, millimeters: Int) -> Text {
  tenths = millimeters * 10_000 / @micrometers
  if tenths % 10 == 0 { "{tenths / 10}" } else { "{tenths / 10}.{tenths % 10}" }
}

pub fn Unit.with_symbol(self, millimeters: Int) -> Text { "{@write(millimeters)} {@symbol}" }
