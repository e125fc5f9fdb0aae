// The results: how many there are, their order, and their cards.
import ../rules/showing { Order }
import ../state/shop
import ./card { Card }

pub view Rack() {
  <section class="rack" id="rack" aria-label="Results" tabindex="-1">
    <header>
      <h2 class="total" aria-live="polite">
        {shop.listings.size.with_noun("garment", "garments")}
      </h2>
      <select aria-label="Sort by" value={shop.order} on.change={shop.sort(value)}>
        for order in Order.all { <option value={order.name}>{order.label}</option> }
      </select>
    </header>
    <ul class="cards">
      for listing in shop.visible_listings key listing.garment.id { <Card listing={listing}/> }
    </ul>
    if shop.visible_listings.size < shop.listings.size {
      <footer>
        <p class="muted">"Showing {shop.visible_listings.size} of {shop.listings.size}"</p>
        <button on.click={shop.show_more()}>"Show more"</button>
      </footer>
    }
  </section>
}
