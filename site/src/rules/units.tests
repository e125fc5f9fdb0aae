import sim

test "lengths are read as people write them" {
  expect Unit.centimeters.read(each("92.5", " 92,5 ", "92.5 CM", "92.50")) == 925
  expect Unit.centimeters.read(each("100.", "1e2")) == 1000
  expect Unit.inches.read("40") == 1016
  expect Unit.inches.read("36.25 in") == 921
}

test "a pasted length may have no-break spaces" {
  expect Unit.centimeters.read(each("92.5\u{a0}cm", "\u{a0}92,5\u{202f}cm\u{a0}")) == 925
}

test "a measurement is rounded up to a whole millimeter" {
  expect Unit.centimeters.read("92.01") == 921
  expect Unit.inches.read("36") == 915
}

test "a sixteenth of an inch can be given, and so can a calculator's answer" {
  expect Unit.inches.read("37.0625") == 942
  expect Unit.centimeters.read("94.2975") == 943
  expect Unit.inches.read("37.40157480314") == 950
}

test "what isn't a body's measurement is refused" {
  text = each("", "9", "49.9", "200.1", "-92", "big", "92 in", "9000000000000000", "9 2")
  expect Unit.centimeters.read(text) is none
}

test "every tenth of an inch comes back as it was typed" {
  for tenths in 200..=780 {
    typed = "{tenths / 10}.{tenths % 10}".replace(".0", "")
    expect Unit.inches.read(typed).map(length => Unit.inches.write(length)) == typed
  }
}

test "the inches that a chart prints for the top of a size are within that size" {
  for top in 510..=2000 by 10 {
    expect Unit.inches.read(Unit.inches.write(top)) is some(length) and top - 3 < length <= top
  }
}

type Places = Int where 1 <= it <= 12

test "a number is read as the first millimeter that isn't less" (unit: Unit, places: Places) {
  scale = 10.pow(places)
  (whole, fraction) = (Sim.below(210), Sim.below(scale))

  // These are in tenths of a millimeter, times `scale`.
  exact = (whole * scale + fraction) * if unit == :inches { 254 } else { 100 }
  millimeter = 10 * scale
  if unit.read("{whole}.{fraction.zero_pad(places)}") is some(length) {
    expect (length - 1) * millimeter < exact <= length * millimeter
  } else {
    expect exact <= 499 * millimeter or exact > 2000 * millimeter
  }
}

test "places past the twelfth are dropped" {
  expect Unit.centimeters.read(each("94.00000000000001", "93.99999999999999999999999")) == 940
}
