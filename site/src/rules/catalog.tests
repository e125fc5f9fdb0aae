import ./facets { Facet }
import ./filters { Filters }
import ./counts

test "there are 360 garments, each with its own id and name" {
  catalog = make()
  expect catalog.size == 360
  expect Set.of(catalog.map(garment => garment.id)).size == 360
  expect Set.of(catalog.map(garment => garment.name)).size == 360
}

test "a color and a size name at most one of a garment's variants" {
  for garment in make() {
    expect Set.of(garment.variants.map(it => (it.color, it.size))).size == garment.variants.size
    expect garment.variants.all(it => 0 < it.price <= it.full_price)
  }
}

test "every value of every facet has something to show" {
  expect counts.count_facet(make(), Filters {}, each(Facet.all)).all(count => count.garments > 0)
}

// Saved favorites and shared links name garments by id, so a reshuffle would change what they mean.
test "the catalog is the same at every visit" {
  expect make()[..2].map(garment => "{garment.id} {garment.name}")
    == ["306 Noon Tapered Pants", "226 Heath Shirt Dress"]
}
