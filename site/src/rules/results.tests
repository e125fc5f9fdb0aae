import ./bodies { Body }
import ./facets { Tick }
import ./samples { small_catalog }

fn ids_found(ticks: List<Tick>) -> List<Int> {
  find(small_catalog(), Filters { ticks }).map(listing => listing.garment.id)
}

test "with nothing ticked, everything that has any stock appears" {
  expect ids_found([]) == [1, 2, 3]
  expect find([], Filters {}).is_empty()
}

test "blue and medium have to be the same variant, and in stock" {
  expect ids_found([:color(:blue), :size(:m)]) == [2]
}

test "the price and the sale have to be that variant's too" {
  expect ids_found([:price(:under_40)]) == [1]
  expect ids_found([:price(:under_40), :size(:m)]) == []
  expect ids_found([:on_sale, :color(:blue)]) == [1]
  expect ids_found([:on_sale, :color(:red)]) == []
}

test "ticks widen within a facet and narrow across facets, in any order" {
  expect ids_found([:color(:green)]) == [3]
  expect ids_found([:color(:green), :color(:red)]) == [1, 2, 3]
  expect ids_found([:color(:green), :size(:m), :color(:red)]) == [1, 3]
  expect ids_found([:kind(:pants), :color(:green), :size(:m), :color(:red)]) == [3]
}

test "a listing holds only the variants that match" {
  listings = find(small_catalog(), Filters { ticks: [:size(:l), :color(:red)] })
  expect listings.flat_map(listing => listing.matches) == [samples.variant(:red, :l)]
}

test "measurements pick each maker's own size, and narrow the ticks" {
  // This is an M at Alder & Ash, and an L at Kinu. It says nothing about the pants.
  body = Body { chest: 950 }
  matches = find(small_catalog(), Filters { body }).flat_map(listing => listing.matches)
  expect matches.map(it => "{it.color.name} {it.size.name}")
    == ["red m", "blue l", "red l", "green m"]
  expect find(small_catalog(), Filters { body, ticks: [:color(:blue), :size(:m)] }).is_empty()
}
