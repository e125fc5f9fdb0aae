import widgets/combobox
import ../art/drawing { Drawing }
import ../rules/search { Suggestion }
import ../state/place
import ../state/shop
import ./parts { Price }

pub view SearchBox() {
  var phrase = ""
  live suggestions = search.suggest(shop.garments, shop.wanted, @phrase)

  fn follow(suggestion: Suggestion) {
    match suggestion {
      :ticks(ticks, _) => shop.set_ticks(shop.wanted.switched_to(ticks).ticks)
      :product(product) => place.open_details(product.sku())
    }

    @phrase = ""
  }

  <combobox.Combobox
    aria-label="Search"
    placeholder="Try “blue medium dress”"
    mode={:auto_highlight}
    no_options="Type a color, a size, a category or a name."
    text={@phrase}
    options={@suggestions}
    on.input={@phrase = value}
    on.pick={follow(value)}
  >
    view row(suggestion) { <Row suggestion={suggestion}/> }
  </combobox.Combobox>
}

view Row(suggestion: Suggestion) {
  <span class="suggestion">
    match suggestion {
      :ticks(ticks, count) => {
        <strong class="what">{ticks.map(tick => tick.label()).join(" · ")}</strong>
        <span class="muted">{count.with_noun("garment", "garments")}</span>
      }
      :product(product) => {
        <span class="backdrop">
          <Drawing garment={product.garment} color={product.variant.color}/>
        </span>
        <span class="what">{product.title()}</span>
        <Price variant={product.variant}/>
      }
    }
  </span>
}
