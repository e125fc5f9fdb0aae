// The favorites side by side, with a column for each and a row for each thing to compare.
import widgets/dialog
import ../art/drawing { Drawing }
import ../rules/products { Product }
import ../rules/showing
import ../state/favorites
import ../state/place
import ../state/shop
import ./cross_table { CrossTable }
import ./parts { CloseButton, FitNote, Price, Stock, Swatch }

table Aspect   | label: Str {
  picture      | ""
  variant      | "Color, size"
  price        | "Price"
  stock        | "Stock"
  fit          | "Fit"
  maker        | "Maker"
  cloth        | "Cloth"
  other_colors | "Other colors in this size"
  filters      | "Your filters"
  remove       | ""
}

pub view Comparison() {
  <dialog.Dialog
    class="comparison"
    aria-label="Compare favorites"
    on.close={place.close_comparison()}
  >
    <CloseButton on.click={place.close_comparison()}/>
    <hgroup>
      <h2>"Side by side"</h2>
      if favorites.all.is_empty() {
        <p>"Press the heart on a garment, and it will be here to compare."</p>
      } else {
        total = favorites.all.sum(product => product.variant.price)
        <p>
          "{favorites.all.size.with_noun("favorite", "favorites")}, ${total.with_commas()} in all"
        </p>
      }
    </hgroup>
    if not favorites.all.is_empty() {
      <Columns/>
      <footer>
        <button class="small" on.click={favorites.remove_all()}>"Empty the tray"</button>
      </footer>
    }
  </dialog.Dialog>
}

view Columns() {
  <CrossTable
    label="Favorites compared"
    corner="Garment"
    rows={Aspect.all}
    row_id={aspect => aspect.name}
    columns={favorites.all}
    column_id={product => product.sku().code()}
    column_label={product => product.garment.name}
    class="side-by-side pin-first"
  >
    view heading(aspect) { <span class="muted">{aspect.label}</span> }
    view cell(aspect, product) {
      <div class="about-{aspect.name}"><Entry product={product} aspect={aspect}/></div>
    }
  </CrossTable>
}

view Entry(product: Product, aspect: Aspect) {
  live garment = product.garment
  live variant = product.variant

  match aspect {
    :picture => <div class="backdrop"><Drawing garment={@garment} color={@variant.color}/></div>
    :variant => {
      <Swatch color={@variant.color}/> "{@variant.color.label}, {@variant.size.label}"
    }
    :price => {
      <Price variant={@variant}/>
      if products.is_cheapest(product, favorites.all) {
        <span class="badge success">"Lowest"</span>
      }
    }
    :stock => <Stock variant={@variant}/>
    :fit => <FitNote garment={@garment} size={@variant.size}/>
    :maker => "{@garment.maker.label}"
    :cloth => "{@garment.pattern.label} {@garment.fabric.name}"
    :other_colors => {
      colors = showing.colors_of(product.alternatives()).map(color => color.label)
      if colors.is_empty() { "No other color" } else { "{colors.join(", ")}" }
    }
    :filters => if shop.wanted.matching_variants(@garment).has(@variant) {
      "Meets them"
    } else {
      "Outside them"
    }
    :remove => <button
      class="link"
      aria-label="Remove {product.title()}"
      on.click={favorites.remove(product)}
    >
      "Remove"
    </button>
  }
}
