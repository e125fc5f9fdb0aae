// What the page says about the garments that it doesn't show.
import ./facets { Facet, Tick }
import ./filters { Filters }
import ./garments { Garment }
import ./results

// Counts the garments that a shop would wrongly list if it tried each facet by itself.
pub fn near_misses(catalog: [Garment], ticks: [Tick]) -> Size {
  together = Filters { ticks }
  catalog.count(
    garment => passes_each_facet(ticks, garment) and together.matching_variants(garment).is_empty()
  )
}

fn passes_each_facet(ticks: [Tick], garment: Garment) -> Bool {
  found = ticks.filter(tick => garment.variants.any(variant => tick.describes(garment, variant)))
  ticks.all(tick => found.any(other => other.facet() == tick.facet()))
}

// A facet to clear, and the number of garments that there would then be.
pub data WayOut { key facet: Facet, garments: Size }

pub fn ways_out(catalog: [Garment], filters: Filters) -> List<WayOut> {
  Facet.all
    .filter(facet => filters.has_ticks_in(facet))
    .map(facet => WayOut {
      facet,
      garments: results.find(catalog, filters.without_facet(facet)).size,
    })
    .filter(way => way.garments > 0)
}
