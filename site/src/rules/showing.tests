import ./filters { Filters }
import ./samples { small_catalog, variant }

test "a card shows its cheapest match until something else is chosen" {
  shirt = results.find(small_catalog(), Filters {})[1]
  expect shown_variant(shirt) == variant(:blue, :l)
  expect shown_variant(shirt, Choice { size: :m }) == variant(:blue, :m, price: 80)
  expect shown_variant(shirt, Choice { color: :red, size: :m }) == variant(:red, :l)
  expect shown_variant(shirt, Choice { color: :pink }) == variant(:blue, :l)
}

test "cards are sorted by the price that matches, and not by the garment's lowest" {
  // In medium they cost $50, $80 and $60, though the second costs only $50 in large.
  mediums = results.find(small_catalog(), Filters { ticks: [:size(:m)] })
  expect in_order(mediums, :featured).map(it => it.garment.id) == [1, 2, 3]
  expect in_order(mediums, :cheapest).map(it => it.garment.id) == [1, 3, 2]
  expect in_order(mediums, :dearest).map(it => it.garment.id) == [2, 3, 1]
}

test "cards at the same price stay in the catalog's order, whichever way the prices run" {
  catalog = [(4, 60), (2, 50), (3, 60), (1, 50)].map(
    ((id, price)) => samples.garment(id, :tank, :kinu, [variant(:red, :m, price: price)])
  )
  listings = results.find(catalog, Filters {})
  expect in_order(listings, :cheapest).map(it => it.garment.id) == [2, 1, 4, 3]
  expect in_order(listings, :dearest).map(it => it.garment.id) == [4, 3, 2, 1]
  expect in_order([], each(Order.all)).is_empty()
}
