// The facets, with a count beside each value.
import ../rules/counts { Count }
import ../rules/facets { Facet }
import ../state/shop
import ./parts { Swatch }

pub view FacetPanel() {
  <div class="facets">
    for facet in Facet.all { <FacetGroup facet={facet}/> }
  </div>
}

view FacetGroup(facet: Facet) {
  live tallies = counts.count_facet(shop.garments, shop.wanted, facet)

  <div class="facet-{facet.name}" role="group" aria-label={facet.label} tabindex="-1">
    <header>
      <h2>{facet.label}</h2>
      if shop.wanted.has_ticks_in(facet) {
        <button class="link" aria-label="Clear {facet.label}" on.click={shop.clear_facet(facet)}>
          "Clear"
        </button>
      }
    </header>
    <div class="values">
      for count in @tallies key count.tick.label() {
        <Value count={count} is_tile={facet is :size | :color}/>
      }
    </div>
  </div>
}

// A value with nothing behind it can't be ticked, but one that's ticked can always be unticked.
view Value(count: Count, is_tile: Bool) {
  live is_ticked = shop.wanted.ticks.has(count.tick)
  live is_disabled = count.garments == 0 and not @is_ticked

  // A checkbox that's disabled drops the focus, but one that's replaced passes it to this label.
  // There Space would scroll the panel.
  <label
    class="value"
    class.choice={is_tile}
    tabindex="-1"
    on.keydown.space={if @is_disabled { event.prevent_default() }}
  >
    <input
      key={@is_disabled}
      type="checkbox"
      aria-label="{count.tick.label()}, {count.garments.with_noun("garment", "garments")}"
      checked={@is_ticked}
      disabled={@is_disabled}
      on.change={shop.set_tick(count.tick, checked)}
    />
    if count.tick is :color(color) { <Swatch color={color}/> }
    <span class="name">{count.tick.label()}</span>
    <span class="count">"{count.garments}"</span>
  </label>
}
