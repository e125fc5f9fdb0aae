// The results: how many there are, their order, and their cards.
import icons { Icon }
import ../rules/hints
import ../rules/showing { Order }
import ../state/measurements
import ../state/shop
import ./card { Card }
import ./double_click { is_repeat }
import ./filter_drawer { FilterDrawer }
import ./parts { Swatch }
import ./search_box { SearchBox }

pub view Rack() {
  <section class="rack" aria-label="Results" tabindex="-1">
    // A new tick or order scrolls back to here. The header wouldn't do, since on a phone it's
    // always in view.
    <div id="rack-top"></div>
    <header>
      <h2 class="total" aria-live="polite">
        {shop.listings.size.with_noun("garment", "garments")}
      </h2>
      <FilterDrawer/>
      <div class="search"><SearchBox/></div>
      <select aria-label="Sort by" value={shop.order} on.change={shop.sort(value)}>
        for order in Order.all { <option value={order.name}>{order.label}</option> }
      </select>
    </header>
    if not shop.wanted.ticks.is_empty() { <Ticked/> }
    <MoreRoom/>
    <NearMisses/>
    if shop.listings.is_empty() { <NothingFound/> }
    <ul class="cards">
      for listing in shop.visible_listings key listing.garment.id { <Card listing={listing}/> }
    </ul>
    if shop.visible_listings.size < shop.listings.size {
      <footer>
        <p class="muted">"Showing {shop.visible_listings.size} of {shop.listings.size}"</p>
        <button on.click={show_more()}>"Show more"</button>
      </footer>
    }
  </section>
}

// The new cards come before the button, so Tab would skip them if the focus stayed there.
fn show_more() {
  first_new = card.picture_id(shop.listings[shop.visible_listings.size].garment.id)
  shop.show_more()
  Window.focus(first_new)
}

view Ticked() {
  <div class="ticked">
    for tick in shop.wanted.ticks key tick.label() {
      <button
        class="small tag"
        aria-label="Remove {tick.label()}"
        on.click={shop.set_tick(tick, false)}
      >
        if tick is :color(color) { <Swatch color={color}/> }
        {tick.label()}
        <Icon name={icons.x}/>
      </button>
    }
    <button class="small ghost" on.click={shop.set_ticks([])}>"Untick all"</button>
  </div>
}

view NearMisses() {
  live count = hints.near_misses(shop.garments, shop.wanted)

  if @count > 0 {
    <p class="near-misses muted">
      <strong>"{@count.with_noun("near miss", "near misses")} left out."</strong>
      " A near miss seems to match, but has no single piece in stock that does."
    </p>
  }
}

view MoreRoom() {
  live offer = hints.room_offer(shop.garments, shop.wanted)

  if @offer is some(offer) {
    // The next offer takes this one's place, so a double click would accept that too, unread.
    <button
      class="more-room"
      on.click={if not is_repeat(event) { measurements.raise_rooms(offer.room) }}
    >
      "Allow {measurements.unit.with_symbol(offer.room.millimeters)} of room to see {offer.garments}"
    </button>
  }
}

view NothingFound() {
  live is_measured = not shop.wanted.body.is_empty()

  <div class="nothing">
    <Icon name={icons.shirt}/>
    <h3>"Nothing in stock is all of that at once"</h3>
    <p class="muted">
      if @is_measured { "Your measurements count as a filter too." } else { "Try ticking less." }
    </p>
    <div class="row">
      for way in hints.ways_out(shop.garments, shop.wanted) {
        <button on.click={shop.clear_facet(way.facet)}>
          "Clear {way.facet.label} to see {way.garments}"
        </button>
      }
      if @is_measured {
        <button on.click={Window.focus("chest")}>"Check my measurements"</button>
      }
    </div>
  </div>
}
