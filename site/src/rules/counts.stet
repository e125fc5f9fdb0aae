// The number beside each value.
import ./facets { Facet, Tick, is_true_of }
import ./filters { Filters, meets }
import ./garments { Garment }

pub data Count { tick: Tick, garments: Size }

// The brief's rule: the garments that match the value under the other facets' filters.
pub spec fn exact_count(catalog: [Garment], filters: Filters, tick: Tick) -> Int {
  others = filters.without_facet(tick.facet())
  catalog.count(garment => any variant in garment.variants {
    meets(others, garment, variant) and is_true_of(tick, garment, variant)
  })
}

pub fn count_facet(catalog: [Garment], filters: Filters, facet: Facet) -> List<Count> {
  claim result.map(count => count.tick) == facet.ticks()
  claim every count in result { count.garments == exact_count(catalog, filters, count.tick) }

  others = filters.without_facet(facet)
  var counts = facet.ticks().map(tick => Count { tick, garments: 0 })
  for done, garment in catalog {
    // Each value keeps its place, and its count is exact for the garments so far.
    invariant counts.map(count => count.tick) == facet.ticks()
    invariant every count in counts {
      count.garments == exact_count(catalog[..done], filters, count.tick)
    }

    matches = others.matching_variants(garment)
    for edit count in counts {
      if matches.any(variant => count.tick.describes(garment, variant)) { count.garments += 1 }
    }
  }

  counts
}
