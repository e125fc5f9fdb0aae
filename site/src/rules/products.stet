// How a link or a saved favorite names one variant.
import ./garments { Color, Garment, LabelSize, Variant }

pub data Sku { garment_id: Int, color: Color, size: LabelSize }

pub fn Sku.code(self) -> Text { "{@garment_id}.{@color.name}.{@size.name}" }

pub fn Sku.from_code(code: Str) -> Sku? {
  [id, color, size] = code.split('.').list() else return none
  Sku {
    garment_id: try id.to_int(),
    color: try Color.from_name(color),
    size: try LabelSize.from_name(size),
  }
}

pub data Product { garment: Garment, variant: Variant }

pub fn Product.sku(self) -> Sku {
  Sku { garment_id: @garment.id, color: @variant.color, size: @variant.size }
}

pub fn Product.title(self) -> Text {
  "{@garment.name}, {@variant.color.label}, {@variant.size.label}"
}

pub fn look_up(catalog: [Garment], sku: Sku) -> Product? {
  claim if result is some(product) {
    product.sku() == sku
      and catalog.has(product.garment)
      and product.garment.variants.has(product.variant)
  }

  // Whatever is made is found, as long as no two garments share its id.
  claim if result is none {
    (every other in catalog { other.id != sku.garment_id }) or any other in catalog {
      other.id == sku.garment_id
        and every it in other.variants { it.color != sku.color or it.size != sku.size }
    }
  }

  garment = try catalog.first_where(it => it.id == sku.garment_id)
  Product { garment, variant: try garment.variant_in(sku.color, sku.size) }
}

// The other colors that are in stock in the same size.
pub fn Product.alternatives(self) -> List<Variant> {
  claim every other: Variant {
    result.has(other)
      == (@garment.variants.has(other)
        and other.stock > 0
        and other.size == @variant.size
        and other.color != @variant.color)
  }

  @garment.variants.filter(
    other => other.size == @variant.size and other.color != @variant.color and other.stock > 0
  )
}

// Products that tie are each the cheapest, unless there's nothing dearer to be cheaper than.
pub fn is_cheapest(product: Product, among: [Product]) -> Bool {
  price = product.variant.price
  among.all(other => price <= other.variant.price)
    and among.any(other => price < other.variant.price)
}
