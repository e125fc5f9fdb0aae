import ./samples { small_catalog }

test "the blue that's only in small and the blue medium that's sold out are near misses" {
  expect near_misses(small_catalog(), [:color(:blue), :size(:m)]) == 2
  expect near_misses(small_catalog(), [:color(:blue), :size(:m), :kind(:tees)]) == 1
  expect near_misses(small_catalog(), [:color(:green), :size(:l)]) == 0
}

test "only a facet that would bring something back is a way out" {
  filters = Filters { ticks: [:color(:green), :size(:l), :maker(:kinu)] }
  expect ways_out(small_catalog(), filters) == [WayOut { facet: :color, garments: 1 }]
}
