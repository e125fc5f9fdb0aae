// How a link or a saved favorite names one variant.
import ./garments { Color, Garment, LabelSize, Variant }

pub data Sku { garment_id: Int, color: Color, size: LabelSize }

pub fn Sku.code(self) -> Text { "{@garment_id}.{@color.name}.{@size.name}" }

pub fn Sku.from_code(code: Str) -> Sku? {
  [id, color, size] = code.split('.').list() else return none
  Sku {
    garment_id: try id.to_int(),
    color: try Color.from_name(color),
    size: try LabelSize.from_name(size),
  }
}

pub data Product { garment: Garment, variant: Variant }

pub fn Product.sku(self) -> Sku {
  Sku { garment_id: @garment.id, color: @variant.color, size: @variant.size }
}

pub fn Product.title(self) -> Text {
  "{@garment.name}, {@variant.color.label}, {@variant.size.label}"
}

pub fn look_up(catalog: [Garment], sku: Sku) -> Product? {
  claim if result is some(product) {
    product.sku() == sku
      and catalog.has(product.garment)
      and product.garment.variants.has(product.variant)
  }

  garment = try catalog.first_where(it => it.id == sku.garment_id)
  Product { garment, variant: try garment.variant_in(sku.color, sku.size) }
}

// The other colors that are in stock in the same size.
pub fn Product.alternatives(self) -> List<Variant> {
  @garment.variants.filter(
    other => other.size == @variant.size and other.color != @variant.color and other.stock > 0
  )
}

// Products that tie are each the cheapest, unless there's nothing dearer to be cheaper than.
pub fn is_cheapest(product: Product, among: [Product]) -> Bool {
  price = product.variant.price
  among.all(other => price <= other.variant.price)
    and among.any(other => price < other.variant.price)
}
