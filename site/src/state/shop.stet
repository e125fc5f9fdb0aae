// The catalog, and what the shopper is seeing of it.
import ../rules/address { Address }
import ../rules/catalog
import ../rules/facets { Facet, Tick }
import ../rules/filters { Filters }
import ../rules/products
import ../rules/results
import ../rules/showing { Choice, Order }
import ./measurements
import ./place

const cards_per_batch = 24

pub live garments = catalog.make()

pub live wanted = Filters {
  ticks: place.here.ticks,
  body: measurements.body,
  leeway: measurements.leeway,
}

pub live order = place.here.order
pub live listings = showing.in_order(results.find(@garments, @wanted), @order)
pub live opened = if place.here.item is some(sku) { products.look_up(@garments, sku) } else { none }

// The color and the size that have been chosen on each card, by garment.
pub var choices = Map<Int, Choice>()
var batches = 1

pub live visible_listings: List<results.Listing> =
  @listings[..min(@listings.size, @batches * cards_per_batch)]

// A choice that outlived a new sort would leave its card's price out of order.
task start_afresh {
  restart on @wanted, @order

  @choices.clear()
  @batches = 1
}

pub fn choose(garment_id: Int, choice: Choice) { @choices[garment_id] = choice }

pub fn show_more() { @batches += 1 }

pub fn sort(chosen: Order) { relist(Address { ..place.here, order: chosen }) }

pub fn set_tick(tick: Tick, is_ticked: Bool) {
  changed = if is_ticked { @wanted.with_tick(tick) } else { @wanted.without_tick(tick) }
  set_ticks(changed.ticks)
}

pub fn clear_facet(facet: Facet) { set_ticks(@wanted.without_facet(facet).ticks) }

pub fn set_ticks(ticks: List<Tick>) { relist(Address { ..place.here, ticks }) }

// A place in the old list means nothing in the new one, so this shows its start.
fn relist(to: Address) {
  place.go(to)
  Window.scroll_into_view("rack-top")
}
