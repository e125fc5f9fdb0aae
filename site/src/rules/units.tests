import sim
import ./bodies { Millimeters }

test "lengths are read as people write them" {
  expect Unit.centimeters.read(each("92.5", " 92,5 ", "92.5 CM", "92.50")) == 925
  expect Unit.centimeters.read(each("100.", "1e2")) == 1000
  expect Unit.inches.read("40") == 1016
  expect Unit.inches.read("36.25 in") == 921
}

test "a pasted length may have no-break spaces" {
  expect Unit.centimeters.read(each("92.5\u{a0}cm", "\u{a0}92,5\u{202f}cm\u{a0}")) == 925
}

test "a measurement is rounded up to a whole millimeter" {
  expect Unit.centimeters.read("92.01") == 921
  expect Unit.inches.read("36") == 915
}

test "a sixteenth of an inch can be given, and so can a calculator's answer" {
  expect Unit.inches.read("37.0625") == 942
  expect Unit.centimeters.read("94.2975") == 943
  expect Unit.inches.read("37.40157480314") == 950
}

test "what isn't a body's measurement is refused" {
  text = each("", "9", "49.9", "200.1", "-92", "big", "92 in", "9000000000000000", "9 2")
  expect Unit.centimeters.read(text) is none
}

test "every tenth of an inch comes back as it was typed" {
  for tenths in 200..=780 {
    typed = "{tenths / 10}.{tenths % 10}".replace(".0", "")
    expect Unit.inches.read(typed).map(length => Unit.inches.write(length)) == typed
  }
}

test "the inches that a chart prints for the top of a size are within that size" {
  for top in 510..=2000 by 10 {
    expect Unit.inches.read(Unit.inches.write(top)) is some(length) and top - 3 < length <= top
  }
}

type Places = Int where 1 <= it <= 12

test "a number is read as the first millimeter that isn't less" (unit: Unit, places: Places) {
  scale = 10.pow(places)
  (whole, fraction) = (Sim.below(210), Sim.below(scale))

  // These are in tenths of a millimeter, times `scale`.
  exact = (whole * scale + fraction) * if unit == :inches { 254 } else { 100 }
  millimeter = 10 * scale
  if unit.read("{whole}.{fraction.zero_pad(places)}") is some(length) {
    expect (length - 1) * millimeter < exact <= length * millimeter
  } else {
    expect exact <= 499 * millimeter or exact > 2000 * millimeter
  }
}

test "places past the twelfth are dropped" {
  expect Unit.centimeters.read(each("94.00000000000001", "93.99999999999999999999999")) == 940
}

// Every way to write a number of eighths of an inch, without the unit.
fn spellings(eighths: Int) -> List<Text> {
  (whole, part) = (eighths / 8, eighths % 8)
  var texts: List<Text> = ["{whole}.{(part * 125).zero_pad(3)}"]
  if part == 0 { texts.push("{whole}") }
  for space in [" ", "\u{a0}"] {
    for parts in [2, 4, 8] {
      if part * parts % 8 == 0 { texts.push("{whole}{space}{part * parts / 8}/{parts}") }
    }
  }

  for (at, sign) in [(2, "¼"), (4, "½"), (6, "¾")] {
    if part == at {
      texts += ["{whole}{sign}", "{whole} {sign}", "{whole}\u{a0}{sign}"]
    }
  }

  texts
}

const inch_endings: List<Text> = ["in", " IN ", `"`, ` "`, "”", "\u{2033}"]

test "every eighth of an inch is the same length however it's written, and only in inches" {
  for eighths in 0..=8 * 210 {
    // An eighth of an inch is 3.175 mm.
    length = Millimeters.of((eighths * 3175 + 999) / 1000)
    for text in spellings(eighths) {
      for entry in [text] + inch_endings.map(ending => text + ending) {
        expect (entry, Unit.inches.read(entry)) == (entry, length)
        is_decimal = entry.to_float() is not none
        expect is_decimal or Unit.centimeters.read(entry) is none
      }
    }
  }
}

test "no other fraction is accepted" {
  for top in 0..=17 {
    for bottom in 0..=17 {
      expect (Unit.inches.read("36 {top}/{bottom}") is not none)
        == (bottom is 2 | 4 | 8 and top < bottom)
    }
  }
}

test "a fraction needs a whole number before it, and an entry has one unit at most" {
  texts = [
    "½", "1/2", "361/2", "73/2", "36-1/2", "36 1/", "36 /2", "36 1 /2", "36 -1/2", "36 1/2/2",
    "36 1.0/2", "36.5 1/2", "36,0 1/2", "36. ½", "36.½", "3e1 1/2", "-36 1/2", "3 6 1/2", "36½½",
    "36 1/2 ½", "36 ½.", "36½0", "36⅛", "36 1/2 cm", `36" 1/2`, `36""`, `36" in`, `36 in"`, "36'",
    `"`, "9223372036854775807 1/2", "36 9223372036854775807/8",
  ]
  expect Unit.inches.read(each(texts)) is none
  expect Unit.centimeters.read(each("92 1/2 cm", "92½ cm", `92" cm`, `92 cm"`)) is none
}
