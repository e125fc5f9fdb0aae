// What a shopper has asked for, and what it means for a variant to meet that.
import ./bodies { Body }
import ./facets { Facet, Tick, is_true_of }
import ./fittings { Fitting }
import ./garments { Garment, Variant }
import ./rooms { Leeway, Room }
import ./size_rule

pub data Filters { ticks: List<Tick> = [], body: Body = Body {}, leeway: Leeway = Leeway {} }

// This is the brief's rule, against which the results and the counts are proved. The variant is in
// stock, it's in the shopper's size if they've given a measurement that decides that, and in every
// facet that has any ticks, one of those ticks describes it.
pub spec fn meets(filters: Filters, garment: Garment, variant: Variant) -> Bool {
  variant.stock > 0
    and size_rule.is_their_size(filters.body, filters.leeway, garment, variant.size)
    and every facet: Facet { meets_facet(filters.ticks, facet, garment, variant) }
}

pub spec fn meets_facet(ticks: [Tick], facet: Facet, garment: Garment, variant: Variant) -> Bool {
  (every tick in ticks { tick.facet() != facet })
    or any tick in ticks { tick.facet() == facet and is_true_of(tick, garment, variant) }
}

pub fn Filters.fitting(self, garment: Garment) -> Fitting { Fitting.of(@body, @leeway, garment) }

pub fn Filters.matching_variants(self, garment: Garment) -> List<Variant> {
  claim result == garment.variants.filter(variant => meets(self, garment, variant))

  proof fittings.fitting_finds_their_size(@body, @leeway, garment)
  sizes = @fitting(garment).sizes()
  garment.variants.filter(
    variant => variant.stock > 0
      and sizes.has(variant.size)
      and passes_ticks(@ticks, garment, variant)
  )
}

fn passes_ticks(ticks: [Tick], garment: Garment, variant: Variant) -> Bool {
  claim result == every facet: Facet { meets_facet(ticks, facet, garment, variant) }

  ticks.all(
    tick => ticks.any(other => other.facet() == tick.facet() and other.describes(garment, variant))
  )
}

pub fn Filters.has_ticks_in(self, facet: Facet) -> Bool {
  @ticks.any(tick => tick.facet() == facet)
}

pub fn Filters.with_tick(take self, tick: Tick) -> Filters {
  claim result.body == @body and result.leeway == @leeway
  claim every other: Tick {
    result.ticks.has(other) == (@ticks.has(other) or other == tick)
  }

  if @ticks.has(tick) { self } else { Filters { ..self, ticks: @ticks + [tick] } }
}

pub fn Filters.without_tick(self, tick: Tick) -> Filters {
  claim result.body == @body and result.leeway == @leeway
  claim every other: Tick {
    result.ticks.has(other) == (@ticks.has(other) and other != tick)
  }

  Filters { ..self, ticks: @ticks.filter(other => other != tick) }
}

pub fn Filters.without_facet(self, facet: Facet) -> Filters {
  claim result.body == @body and result.leeway == @leeway
  claim every tick: Tick {
    result.ticks.has(tick) == (@ticks.has(tick) and tick.facet() != facet)
  }

  Filters { ..self, ticks: @ticks.filter(tick => tick.facet() != facet) }
}

// These ticks take the place of any others in their facets.
pub fn Filters.switched_to(self, ticks: [Tick]) -> Filters {
  claim result.body == @body and result.leeway == @leeway
  claim every tick: Tick {
    if any other in ticks { other.facet() == tick.facet() } {
      result.ticks.has(tick) == ticks.has(tick)
    } else {
      result.ticks.has(tick) == @ticks.has(tick)
    }
  }

  kept = @ticks.filter(tick => ticks.all(other => other.facet() != tick.facet()))
  Filters { ..self, ticks: kept + ticks }
}

pub fn Filters.with_room(self, least: Room) -> Filters {
  claim result.ticks == @ticks and result.body == @body
  claim result.leeway == @leeway.raised_to(least)

  Filters { ..self, leeway: @leeway.raised_to(least) }
}
