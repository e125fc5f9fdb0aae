import ./samples { small_catalog }

fn title_for(code: Str) -> Text? { look_up(small_catalog(), try Sku.from_code(code))?.title() }

test "a code names a variant only if that variant is made" {
  expect title_for("1.red.m") == "Sample Crew Tee, Red, M"
  expect title_for(each("1.blue.m", "9.red.m", "", "1.red", "x.red.m", "1.red.huge")) is none
}

fn marked_lowest(prices: [Int]) -> List<Bool> {
  all = prices.map(price => Product {
    garment: small_catalog()[0],
    variant: samples.variant(:red, :m, price: price),
  })

  all.map(product => is_cheapest(product, all))
}

test "favorites that tie are each the lowest, unless all of them do" {
  expect marked_lowest([50, 60, 50]) == [true, false, true]
  expect marked_lowest([70, 60, 50]) == [false, false, true]
  expect marked_lowest([50, 50]) == [false, false]
}
