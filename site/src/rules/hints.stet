// What the page says about the garments that it doesn't show.
import ./facets { Facet, Tick }
import ./filters { Filters, meets_facet }
import ./garments { Garment }
import ./results { appears }

// Counts the garments that a shop would wrongly list if it tried each facet by itself.
pub fn near_misses(catalog: [Garment], ticks: [Tick]) -> Size {
  claim result == catalog.count(garment => is_near_miss(ticks, garment))

  together = Filters { ticks }
  catalog.count(
    garment => passes_each_facet(ticks, garment) and together.matching_variants(garment).is_empty()
  )
}

// In each facet that has ticks, some variant meets them, but none that's in stock meets them all.
pub spec fn is_near_miss(ticks: [Tick], garment: Garment) -> Bool {
  seems_to_match(ticks, garment) and every variant in garment.variants {
    variant.stock == 0 or any facet: Facet { not meets_facet(ticks, facet, garment, variant) }
  }
}

spec fn seems_to_match(ticks: [Tick], garment: Garment) -> Bool {
  every tick in ticks {
    any variant in garment.variants { meets_facet(ticks, tick.facet(), garment, variant) }
  }
}

fn passes_each_facet(ticks: [Tick], garment: Garment) -> Bool {
  claim result == seems_to_match(ticks, garment)

  found = ticks.filter(tick => garment.variants.any(variant => tick.describes(garment, variant)))
  ticks.all(tick => found.any(other => other.facet() == tick.facet()))
}

// A facet to clear, and the number of garments that there would then be.
pub data WayOut { key facet: Facet, garments: Size }

pub fn ways_out(catalog: [Garment], filters: Filters) -> List<WayOut> {
  claim every way in result {
    way.garments > 0 and way.garments == count_without(catalog, filters, way.facet)
  }

  claim every facet: Facet {
    (any way in result { way.facet == facet })
      == (count_without(catalog, filters, facet) > 0
        and any tick in filters.ticks { tick.facet() == facet })
  }

  Facet.all
    .filter(facet => filters.has_ticks_in(facet))
    .map(facet => WayOut {
      facet,
      garments: results.find(catalog, filters.without_facet(facet)).size,
    })
    .filter(way => way.garments > 0)
}

spec fn count_without(catalog: [Garment], filters: Filters, facet: Facet) -> Int {
  catalog.count(garment => appears(filters.without_facet(facet), garment))
}
