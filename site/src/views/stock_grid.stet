// All of a garment's variants, with a row for each color and a column for each size.
import ../rules/garments { LabelSize }
import ../rules/products { Product }
import ../rules/showing
import ../state/place
import ../state/shop
import ./cross_table { CrossTable }
import ./parts { Swatch }

pub view StockGrid(product: Product) {
  live garment = product.garment
  live matches = shop.wanted.matching_variants(@garment)

  <CrossTable
    label="Prices and stock"
    corner="Color"
    rows={showing.colors_of(@garment.variants)}
    row_id={color => color.name}
    columns={LabelSize.all}
    column_id={size => size.name}
    column_label={size => size.label}
    class="quiet-table stock-grid"
  >
    view heading(color) {
      <span class="color"><Swatch color={color}/>{color.label}</span>
    }
    view cell(color, size) {
      if @garment.variant_in(color, size) is some(variant) {
        <Cell
          product={Product { garment: @garment, variant }}
          is_match={@matches.has(variant)}
          is_chosen={variant == product.variant}
        />
      } else {
        <span class="absent" role="img" aria-label="Not made">"–"</span>
      }
    }
  </CrossTable>
  <p class="key muted">
    <span><i class="matching"></i>"Meets your filters"</span>
    <span><i></i>"In stock, but doesn't"</span>
    <span>"– Not made"</span>
  </p>
}

view Cell(product: Product, is_match: Bool, is_chosen: Bool) {
  live variant = product.variant
  live caveat = if is_match { "" } else { ", outside your filters" }

  if @variant.stock == 0 {
    <span class="absent">"Sold out"</span>
  } else {
    <button
      class="small"
      class.matching={is_match}
      aria-label="{@variant.color.label}, {@variant.size.label}, ${@variant.price}{@caveat}"
      aria-pressed={is_chosen}
      on.click={place.switch_details(product.sku())}
    >
      "${@variant.price}"
    </button>
  }
}
