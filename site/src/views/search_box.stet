import widgets/combobox
import ../art/drawing { Drawing }
import ../rules/search { Suggestion }
import ../state/place
import ../state/shop
import ./parts { Price }

pub view SearchBox() {
  var phrase = ""
  live suggestions = search.suggest(shop.garments, shop.wanted, @phrase)
  live hidden = if @suggestions.is_empty() { search.count_named(shop.garments, @phrase) } else { 0 }
  live list = combobox.choices(@suggestions, mode: :auto_highlight, on.pick: follow(value))

  fn follow(suggestion: Suggestion) {
    match suggestion {
      :ticks(ticks, _) => shop.set_ticks(shop.wanted.switched_to(ticks).ticks)
      :product(product) => place.open_details(product.sku())
    }

    @phrase = ""
  }

  // A plain Combobox would close the message about hidden garments when Enter is pressed.
  <input
    type="text"
    role="combobox"
    autocomplete="off"
    placeholder="Try “blue medium dress”"
    aria-label="Search"
    aria-autocomplete="list"
    aria-expanded={@list.is_showing}
    aria-controls={@list.id}
    aria-activedescendant={@list.active_id}
    value={edit @phrase}
    on.input={@list.start_over()}
    on.click={@list.open()}
    on.keydown={if event.key != "Enter" or @hidden == 0 { _ = @list.press(event) }}
    on.blur={@list.close()}
  />
  <combobox.Listbox list={@list} no_options={advice(@phrase, @hidden)}>
    view row(suggestion) { <Row suggestion={suggestion}/> }
  </combobox.Listbox>
}

fn advice(phrase: Str, hidden: Size) -> Text {
  if phrase.is_empty() { return "" }
  if hidden == 0 { return "Type a color, a size, a category or a name." }
  "Your filters hide {hidden.with_noun("garment", "garments")} with that name."
}

view Row(suggestion: Suggestion) {
  <span class="suggestion">
    match suggestion {
      :ticks(ticks, count) => {
        <strong class="what">{ticks.map(tick => tick.label()).join(" · ")}</strong>
        <span class="muted">{count.with_noun("garment", "garments")}</span>
      }
      :product(product) => {
        <span class="backdrop">
          <Drawing garment={product.garment} color={product.variant.color}/>
        </span>
        <span class="what">{product.title()}</span>
        <Price variant={product.variant}/>
      }
    }
  </span>
}
