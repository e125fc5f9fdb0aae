// All of a garment's variants, with a row for each color and a column for each size.
import fields
import extra/data_table
import ../rules/garments { Color, LabelSize }
import ../rules/products { Product }
import ../rules/showing
import ../state/place
import ../state/shop
import ./parts { Swatch }

data ColorRow { color: Color }
ColorRow is fields.Fields

pub view StockGrid(product: Product) {
  live garment = product.garment
  live matches = shop.wanted.matching_variants(@garment)
  live rows = showing.colors_of(@garment.variants).map(color => ColorRow { color })
  live columns = [data_table.column("color", "Color", sortable: false)]
    + LabelSize.all.map(size => data_table.column(size.name, size.label, has_data: false))
  live table = data_table.table(@rows, row => row.color.name, @columns)

  <data_table.Table
    table={@table}
    label="Prices and stock"
    cards={false}
    class="quiet-table stock-grid"
  >
    view cell(row, field) {
      if LabelSize.from_name(field) is some(size) {
        if @garment.variant_in(row.color, size) is some(variant) {
          <Cell
            product={Product { garment: @garment, variant }}
            is_match={@matches.has(variant)}
            is_chosen={variant == product.variant}
          />
        } else {
          <span class="absent" role="img" aria-label="Not made">"–"</span>
        }
      } else {
        <span class="color"><Swatch color={row.color}/>{row.color.label}</span>
      }
    }
  </data_table.Table>
  <p class="key muted">
    <span><i class="matching"></i>"Meets your filters"</span>
    <span><i></i>"In stock, but doesn't"</span>
    <span>"– Not made"</span>
  </p>
}

view Cell(product: Product, is_match: Bool, is_chosen: Bool) {
  live variant = product.variant
  live caveat = if is_match { "" } else { ", outside your filters" }

  if @variant.stock == 0 {
    <span class="absent">"Sold out"</span>
  } else {
    <button
      class="small"
      class.matching={is_match}
      aria-label="{@variant.color.label}, {@variant.size.label}, ${@variant.price}{@caveat}"
      aria-pressed={is_chosen}
      on.click={place.switch_details(product.sku())}
    >
      "${@variant.price}"
    </button>
  }
}
