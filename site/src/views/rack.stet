import icons { Icon }

// The results: how many there are, their order, and their cards.
import ../rules/showing { Order }
import ../state/shop
import ./card { Card }
import ./parts { Swatch }

pub view Rack() {
  <section class="rack" id="rack" aria-label="Results" tabindex="-1">
    <header>
      <h2 class="total" aria-live="polite">
        {shop.listings.size.with_noun("garment", "garments")}
      </h2>
      <select aria-label="Sort by" value={shop.order} on.change={shop.sort(value)}>
        for order in Order.all { <option value={order.name}>{order.label}</option> }
      </select>
    </header>
    if not shop.wanted.ticks.is_empty() { <Ticked/> }
    <ul class="cards">
      for listing in shop.visible_listings key listing.garment.id { <Card listing={listing}/> }
    </ul>
    if shop.visible_listings.size < shop.listings.size {
      <footer>
        <p class="muted">"Showing {shop.visible_listings.size} of {shop.listings.size}"</p>
        <button on.click={shop.show_more()}>"Show more"</button>
      </footer>
    }
  </section>
}

view Ticked() {
  <div class="ticked">
    for tick in shop.wanted.ticks key tick.label() {
      <button
        class="small tag"
        aria-label="Remove {tick.label()}"
        on.click={shop.set_tick(tick, false)}
      >
        if tick is :color(color) { <Swatch color={color}/> }
        {tick.label()}
        <Icon name={icons.x}/>
      </button>
    }
    <button class="small ghost" on.click={shop.set_ticks([])}>"Untick all"</button>
  </div>
}
