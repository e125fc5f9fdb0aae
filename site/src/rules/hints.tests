import ./samples { small_catalog }
import ./sizing { Body }

test "the blue that's only in small and the blue medium that's sold out are near misses" {
  expect near_misses(small_catalog(), [:color(:blue), :size(:m)]) == 2
  expect near_misses(small_catalog(), [:color(:blue), :size(:m), :kind(:tees)]) == 1
  expect near_misses(small_catalog(), [:color(:green), :size(:l)]) == 0
}

test "only a facet that would bring something back is a way out" {
  filters = Filters { ticks: [:color(:green), :size(:l), :maker(:kinu)] }
  expect ways_out(small_catalog(), filters) == [WayOut { facet: :color, garments: 1 }]
}

test "a way out keeps the measurements" {
  // This is an M at Alder & Ash, and an L at Kinu.
  filters = Filters { ticks: [:color(:blue), :fabric(:silk)], body: Body { chest: 950 } }
  expect ways_out(small_catalog(), filters) == [WayOut { facet: :fabric, garments: 1 }]
}
