import ./facets { Facet }
import ./filters { Filters }
import ./counts
import ./products { Product, Sku }

test "there are 360 garments, each with its own id and name" {
  catalog = make()
  expect catalog.size == 360
  expect Set.of(catalog.map(garment => garment.id)).size == 360
  expect Set.of(catalog.map(garment => garment.name)).size == 360
}

test "a color and a size name at most one of a garment's variants" {
  for garment in make() {
    expect Set.of(garment.variants.map(it => (it.color, it.size))).size == garment.variants.size
    expect garment.variants.all(it => 0 < it.price <= it.full_price)
  }
}

test "every value of every facet has something to show" {
  expect counts.count_facet(make(), Filters {}, each(Facet.all)).all(count => count.garments > 0)
}

// The claims and the model both take a garment's category from its style.
test "each garment is in the category that its name suggests" {
  for garment in make() {
    expect garment.style.kind.label == match garment.name.cut_last(' ').1 else "" {
      "Tee" | "V-Neck" | "Tank" => "Tees"
      "Button-Down" | "Shirt" => "Shirts"
      "Sweater" | "Turtleneck" | "Cardigan" => "Knitwear"
      "Hoodie" | "Raglan" => "Sweatshirts"
      "Jacket" | "Bomber" => "Jackets"
      "Trench" | "Coat" => "Coats"
      "Sundress" | "Dress" => "Dresses"
      "Overalls" => "Overalls"
      "Skirt" => "Skirts"
      "Pants" => "Pants"
      "Shorts" => "Shorts"
      else => "no category"
    }
  }
}

// Saved favorites and shared links name garments by id, so a reshuffle would change what they mean.
test "the catalog is the same at every visit" {
  expect make()[..2].map(garment => "{garment.id} {garment.name}")
    == ["306 Noon Tapered Pants", "226 Heath Shirt Dress"]
}

// Each garment's id, name, colors and sizes, in the words that links and favorites use. People
// already hold those, so if this list stops matching, mend the catalog and not the list.
const published: [u8] = embed "published.txt"

fn entry_for(garment: Garment) -> Text {
  runs = Color.all.filter_map(color => {
    sizes = garment.variants.filter(it => it.color == color).map(it => it.size.name)
    if sizes.is_empty() { none } else { "{color.name} {sizes.join(" ")}" }
  })

  "{garment.id} {garment.name}: {runs.join(", ")}"
}

test "every id still names the garment, colors and sizes that were published" {
  (entries, garments) = (published.utf8_lossy(), make().sorted_by(garment => garment.id))
  expect entries.lines().size == garments.size
  for i, entry in entries.lines() { expect entry_for(garments[i]) == entry }
}

test "every variant's code leads back to that variant" {
  catalog = make()
  for garment in catalog {
    for variant in garment.variants {
      product = Product { garment, variant }
      sku = Sku.from_code(product.sku().code()) else panic("its code can't be read")
      expect products.look_up(catalog, sku) == product
    }
  }
}
