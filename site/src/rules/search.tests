import ./samples { small_catalog }

fn offered(phrase: Str, ticks: List<Tick> = []) -> List<Text> {
  suggest(small_catalog(), Filters { ticks }, phrase).map(suggestion => match suggestion {
    :ticks(found, count) => "{found.map(tick => tick.label()).join(" ")}: {count}"
    :product(product) => product.title()
  })
}

test "a phrase becomes ticks, with the count that they would give" {
  expect offered(" Blue, in med") == ["Blue M: 1"]
  expect offered("alder & ash on sale") == ["Alder & Ash On sale: 1"]
  expect offered("l bl") == ["L Black: 0", "L Blue: 1"]
  expect offered("red", ticks: [:color(:green), :size(:m)]) == ["Red: 1"]
  expect offered(each("", "in", "zebra blue")) == []
}

test "a name finds only what meets the filters" {
  expect offered("crew", ticks: [:size(:m)]) == ["Sample Crew Tee, Red, M"]
  expect offered("crew", ticks: [:size(:m), :color(:blue)]) == []
}
