import ./samples { small_catalog }

// Lists the values whose counts aren't zero.
fn counts(facet: Facet, ticks: List<Tick>) -> Text {
  count_facet(small_catalog(), Filters { ticks }, facet)
    .filter(count => count.garments > 0)
    .map(count => "{count.tick.label()} {count.garments}")
    .join(", ")
}

test "garments are counted and not variants, and only those in stock" {
  expect counts(:color, []) == "Red 2, Green 1, Blue 2"
  expect counts(:size, []) == "S 1, M 3, L 1"
  expect counts(:maker, []) == "Alder & Ash 2, Kinu 1"
}

test "a facet's counts ignore its own ticks and obey the others" {
  ticks: List<Tick> = [:color(:blue), :size(:m)]
  expect counts(:color, ticks) == "Red 1, Green 1, Blue 1"
  expect counts(:size, ticks) == "S 1, M 1, L 1"
  expect counts(:price, ticks) == "$70 to $99 1"
  expect counts(:offer, ticks) == ""
}
