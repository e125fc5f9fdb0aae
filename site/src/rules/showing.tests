import ./bodies { Body }
import ./filters { Filters }
import ./rooms { Leeway }
import ./samples { small_catalog, variant }

test "a card shows its cheapest match until something else is chosen" {
  shirt = results.find(small_catalog(), Filters {})[1]
  expect cheapest_match(shirt) == variant(:blue, :l)
  expect closest_match(shirt, Choice { size: :m }) == variant(:blue, :m, price: 80)
  expect closest_match(shirt, Choice { color: :red, size: :m }) == variant(:red, :l)
  expect closest_match(shirt, Choice { color: :pink }) == variant(:blue, :l)
}

test "cards are sorted by the price that matches, and not by the garment's lowest" {
  // In medium they cost $50, $80 and $60, though the second costs only $50 in large.
  mediums = results.find(small_catalog(), Filters { ticks: [:size(:m)] })
  expect in_order(mediums, :featured).map(it => it.garment.id) == [1, 2, 3]
  expect in_order(mediums, :cheapest).map(it => it.garment.id) == [1, 3, 2]
  expect in_order(mediums, :dearest).map(it => it.garment.id) == [2, 3, 1]
}

test "cards at the same price stay in the catalog's order, whichever way the prices run" {
  catalog = [(4, 60), (2, 50), (3, 60), (1, 50)].map(
    ((id, price)) => samples.garment(id, :tank, :kinu, [variant(:red, :m, price: price)])
  )
  listings = results.find(catalog, Filters {})
  expect in_order(listings, :cheapest).map(it => it.garment.id) == [2, 1, 4, 3]
  expect in_order(listings, :dearest).map(it => it.garment.id) == [4, 3, 2, 1]
  expect in_order([], each(Order.all)).is_empty()
}

// A chest of 89 cm is an S at Alder & Ash, and can wear its M.
fn listing_for_a_small_chest(style: garments.Style, variants: List<Variant>) -> Listing {
  filters = Filters { body: Body { chest: 890 }, leeway: Leeway { next_size_up: true } }
  copy results.find([samples.garment(1, style, :alder, variants)], filters)[0]
}

test "a tie in price goes to the smaller size, but only where a measurement matters" {
  (style, size) = each((garments.Style.tank, LabelSize.s), (:wide_pants, :m))
  listing = listing_for_a_small_chest(style, [variant(:red, :m), variant(:blue, :s)])
  expect cheapest_match(listing).size == size and not listing.is_size_up(cheapest_match(listing))
}

test "the size up is shown if it's cheaper or chosen" {
  tank = listing_for_a_small_chest(:tank, [variant(:red, :s), variant(:red, :m, price: 49)])
  expect cheapest_match(tank).size == :m and tank.is_size_up(cheapest_match(tank))
  expect not tank.is_size_up(closest_match(tank, Choice { size: :s }))
}

test "the chart decides the size up, whatever is in stock" {
  tank = listing_for_a_small_chest(:tank, [variant(:red, :s, stock: 0), variant(:red, :m)])
  expect tank.is_size_up(cheapest_match(tank))

  // With this much room the L is wearable too, but it's two sizes up.
  filters = Filters {
    body: Body { chest: 890 },
    leeway: Leeway { chest: :eighteen, next_size_up: true },
  }

  gap = [variant(:red, :s, stock: 0), variant(:red, :m, stock: 0), variant(:red, :l)]
  expect results.find([samples.garment(1, :tank, :alder, gap)], filters).is_empty()
}

fn hearted(codes: [Str]) -> List<Sku> {
  codes.map(code => Sku.from_code(code) else panic("no sku"))
}

fn start(listing: Listing, codes: [Str]) -> Variant {
  card_variant(listing, Choice {}, :featured, hearted(codes))
}

test "a card starts on the last of its own garment's favorites" {
  shirt = results.find(small_catalog(), Filters {})[1]
  expect start(shirt, []) == variant(:blue, :l)
  expect start(shirt, ["1.red.l", "3.blue.m"]) == variant(:blue, :l)
  expect start(shirt, ["2.red.l", "2.blue.m"]) == variant(:blue, :m, price: 80)
  expect start(shirt, ["2.blue.m", "2.red.l", "3.blue.m"]) == variant(:red, :l)
}

test "a choice or a sort by price comes before a favorite" {
  (shirt, tray) = (results.find(small_catalog(), Filters {})[1], hearted(["2.blue.m"]))
  expect card_variant(shirt, Choice { color: :red }, :featured, tray) == variant(:red, :l)
  expect card_variant(shirt, Choice {}, each(Order.cheapest, :dearest), tray) == variant(:blue, :l)
}

test "a favorite that's outside the filters, sold out or not made is passed over" {
  large = results.find(small_catalog(), Filters { ticks: [:size(:l)] })[0]
  expect start(large, ["2.red.l", "2.blue.m"]) == variant(:red, :l)

  // It isn't made in a red medium, and the card doesn't settle for the red large.
  expect start(large, ["2.red.m"]) == variant(:blue, :l)

  pants = results.find(small_catalog(), Filters {})[2]
  expect start(pants, ["3.blue.m"]) == variant(:green, :m, price: 60)
}
