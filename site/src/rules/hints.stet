// What the page says about the garments that it doesn't show.
import ./facets { Facet, Tick }
import ./filters { Filters, meets_facet }
import ./fittings
import ./garments { Garment }
import ./results { appears, count_listed }
import ./rooms { Room }
import ./size_rule { is_their_size }

// Counts the garments that a shop would wrongly list if it tried each facet by itself. The
// shopper's size counts as one more facet.
pub fn near_misses(catalog: [Garment], filters: Filters) -> Size {
  claim result == catalog.count(garment => is_near_miss(filters, garment))

  catalog.count(garment => {
    passes_each_facet(filters.ticks, garment)
      and is_made_in_their_size(filters, garment)
      and filters.matching_variants(garment).is_empty()
  })
}

// It isn't listed, though it has a variant for each ticked facet, and one in the shopper's size.
// Those may have sold out.
pub spec fn is_near_miss(filters: Filters, garment: Garment) -> Bool {
  not appears(filters, garment)
    and seems_to_match(filters.ticks, garment)
    and any variant in garment.variants {
      is_their_size(filters.body, filters.leeway, garment, variant.size)
    }
}

spec fn seems_to_match(ticks: [Tick], garment: Garment) -> Bool {
  every tick in ticks {
    any variant in garment.variants { meets_facet(ticks, tick.facet(), garment, variant) }
  }
}

fn passes_each_facet(ticks: [Tick], garment: Garment) -> Bool {
  claim result == seems_to_match(ticks, garment)

  found = ticks.filter(tick => garment.variants.any(variant => tick.describes(garment, variant)))
  ticks.all(tick => found.any(other => other.facet() == tick.facet()))
}

fn is_made_in_their_size(filters: Filters, garment: Garment) -> Bool {
  claim result == any variant in garment.variants {
    is_their_size(filters.body, filters.leeway, garment, variant.size)
  }

  proof fittings.fitting_finds_their_size(filters.body, filters.leeway, garment)
  sizes = filters.fitting(garment).sizes()
  garment.variants.any(variant => sizes.has(variant.size))
}

// A facet to clear, and the number of garments that there would then be.
pub data WayOut { key facet: Facet, garments: Size }

pub fn ways_out(catalog: [Garment], filters: Filters) -> List<WayOut> {
  claim every way in result {
    way.garments > 0 and way.garments == count_without(catalog, filters, way.facet)
  }

  claim every facet: Facet {
    (any way in result { way.facet == facet })
      == (count_without(catalog, filters, facet) > 0
        and any tick in filters.ticks { tick.facet() == facet })
  }

  ways = Facet.all
    .filter(facet => filters.has_ticks_in(facet))
    .map(facet => WayOut { facet, garments: count_listed(catalog, filters.without_facet(facet)) })

  // Every ticked facet is tried.
  prove every facet: Facet {
    (any way in ways { way.facet == facet }) == filters.has_ticks_in(facet)
  }

  ways.filter(way => way.garments > 0)
}

spec fn count_without(catalog: [Garment], filters: Filters, facet: Facet) -> Int {
  catalog.count(garment => appears(filters.without_facet(facet), garment))
}

// A room to allow everywhere, and the number of garments that there would then be.
pub data RoomOffer { room: Room, garments: Size }

pub fn room_offer(catalog: [Garment], filters: Filters) -> RoomOffer? {
  spec now = catalog.count(garment => appears(filters, garment))
  spec with_12 = count_with(catalog, filters, :twelve)
  spec with_18 = count_with(catalog, filters, :eighteen)
  claim (result is none) == (with_12 <= now and with_18 <= now)
  claim if result is some(offer) {
    if with_12 > now {
      offer.room == :twelve and offer.garments == with_12
    } else {
      offer.room == :eighteen and offer.garments == with_18
    }
  }

  if filters.body.is_empty() { return none }
  listed = count_listed(catalog, filters)
  for room in [Room.twelve, :eighteen] {
    garments = count_listed(catalog, filters.with_room(room))
    if garments > listed { return RoomOffer { room, garments } }
  }

  none
}

spec fn count_with(catalog: [Garment], filters: Filters, room: Room) -> Int {
  catalog.count(garment => appears(filters.with_room(room), garment))
}
