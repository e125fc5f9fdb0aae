// What a shopper can rely on, in their terms. These are proved for every catalog and every filter.
import ./bodies { Measure }
import ./charts
import ./counts { exact_count }
import ./facets { Tick, is_true_of }
import ./filters { Filters, meets }
import ./fit_notes
import ./fittings { Fitting }
import ./garments { Color, Garment, LabelSize, Variant }
import ./hints
import ./products { Sku }
import ./results { Listing, appears, find }
import ./rooms { Leeway }
import ./showing { Choice, Order, card_variant }
import ./size_rule { allowed }
import ./units { Unit }

// The complaint in the brief: whatever else is asked for, one color and one size never bring up
// anything that can't be bought in that color and that size.
pub proof fn blue_and_medium_means_both(
  catalog: [Garment],
  filters: Filters,
  color: Color,
  size: LabelSize,
) {
  require filters.ticks.has(:color(color)) and filters.ticks.has(:size(size))
  require every tick in filters.ticks {
    if tick is :color(other) { other == color }
  }

  require every tick in filters.ticks {
    if tick is :size(other) { other == size }
  }

  claim every listing in find(catalog, filters) {
    every variant in listing.matches {
      variant.color == color and variant.size == size and variant.stock > 0
    }
  }
}

pub proof fn nothing_listed_is_tight_or_too_loose(catalog: [Garment], filters: Filters) {
  claim every listing in find(catalog, filters) {
    every variant in listing.matches {
      filters.fitting(listing.garment).accepts(variant.size)
        and size_rule.can_wear(filters.body, filters.leeway, listing.garment, variant.size)
    }
  }
}

pub proof fn no_card_warns_of_a_poor_fit(
  filters: Filters,
  garment: Garment,
  variant: Variant,
  unit: Unit,
) {
  require meets(filters, garment, variant)
  claim if fit_notes.describe(filters.fitting(garment), variant.size, unit) returns note {
    note.verdict != :poor
  }
}

// However much room is allowed, nobody is told that a baggy size fits.
pub proof fn fits_means_6_cm_to_spare_at_most(fitting: Fitting, size: LabelSize, unit: Unit) {
  claim if fit_notes.describe(fitting, size, unit) returns note and note.text.starts_with("Fits") {
    every measure: Measure {
      if fitting.length(measure) is some(length) {
        cell = charts.span(fitting.maker, size, measure)
        cell.least - 60 <= length <= cell.most
      }
    }
  }
}

pub proof fn more_leeway_takes_nothing_away(filters: Filters, more: Leeway, garment: Garment) {
  require every measure: Measure { allowed(filters.leeway, measure) <= allowed(more, measure) }
  require more.next_size_up or not filters.leeway.next_size_up
  claim every variant: Variant {
    if meets(filters, garment, variant) {
      meets(Filters { ..filters, leeway: more }, garment, variant)
    }
  }
}

// A card says "One size up" just when it shows the size above the shopper's own, and never unasked.
pub proof fn one_size_up_is_true(catalog: [Garment], filters: Filters) {
  spec body = filters.body
  claim every listing in find(catalog, filters) {
    every variant in listing.matches {
      listing.is_size_up(variant)
        == (filters.leeway.next_size_up
          and size_rule.is_measured_for(body, listing.garment)
          and any own: LabelSize {
            size_rule.is_smallest_wearable(body, filters.leeway, listing.garment, own)
              and Int(variant.size) == Int(own) + 1
          })
    }
  }
}

// No favorite puts anything on a card that can't be bought as the shopper described it.
pub proof fn every_card_meets_the_filters(
  catalog: [Garment],
  filters: Filters,
  choice: Choice,
  order: Order,
  favorites: [Sku],
) {
  claim every listing in find(catalog, filters) {
    meets(filters, listing.garment, card_variant(listing, choice, order, favorites))
  }
}

// A press of the heart chooses what the card shows. That holds it still, whatever the tray becomes.
pub proof fn a_heart_never_moves_its_card(
  listing: Listing,
  choice: Choice,
  order: Order,
  tray_before: [Sku],
  tray_after: [Sku],
) {
  spec shown = card_variant(listing, choice, order, tray_before)
  spec next = card_variant(listing, Choice.of(shown), order, tray_after)
  claim next.color == shown.color and next.size == shown.size
}

// The size that was chosen, or else the one that was showing, is there in any color that has it.
pub proof fn a_card_keeps_its_size(
  listing: Listing,
  choice: Choice,
  color: Color,
  order: Order,
  tray_before: [Sku],
  tray_after: [Sku],
) {
  spec shown = card_variant(listing, choice, order, tray_before)
  spec size = choice.size else shown.size
  spec next = card_variant(listing, choice.with_color(color, shown), order, tray_after)
  claim if any variant in listing.matches { variant.color == color and variant.size == size } {
    next.color == color and next.size == size
  }

  // It's still the choice even if this color lacks it, so the same goes for every later color.
  claim choice.with_color(color, shown).size == size
}

pub proof fn sorted_prices_read_in_order(listings: [Listing], order: Order, favorites: [Sku]) {
  spec cards = showing.in_order(listings, order)
  claim every at in 1..cards.size {
    earlier = card_variant(cards[at - 1], Choice {}, order, favorites).price
    later = card_variant(cards[at], Choice {}, order, favorites).price
    (if order == :cheapest { earlier <= later }) and (if order == :dearest { earlier >= later })
  }
}

// The page says that near misses were left out.
pub proof fn no_near_miss_is_listed(catalog: [Garment], filters: Filters) {
  claim every listing in find(catalog, filters) { not hints.is_near_miss(filters, listing.garment) }
}

// Nobody is told that they nearly found something, when it isn't made in a size they could wear.
pub proof fn every_near_miss_is_made_to_fit(filters: Filters, garment: Garment) {
  require hints.is_near_miss(filters, garment)
  claim any variant in garment.variants {
    size_rule.can_wear(filters.body, filters.leeway, garment, variant.size)
  }
}

pub proof fn another_tick_in_a_facet_widens(filters: Filters, tick: Tick, garment: Garment) {
  require any other in filters.ticks { other.facet() == tick.facet() }
  claim if appears(filters, garment) { appears(filters.with_tick(tick), garment) }
}

pub proof fn the_first_tick_in_a_facet_narrows(filters: Filters, tick: Tick, garment: Garment) {
  require every other in filters.ticks { other.facet() != tick.facet() }
  claim if appears(filters.with_tick(tick), garment) { appears(filters, garment) }
}

// The address puts the ticks in its own order and drops repeats, which mustn't change the results.
pub proof fn the_order_of_ticks_makes_no_difference(a: Filters, b: Filters, garment: Garment) {
  require a.body == b.body and a.leeway == b.leeway
  require every tick: Tick { a.ticks.has(tick) == b.ticks.has(tick) }
  claim every variant: Variant { meets(a, garment, variant) == meets(b, garment, variant) }
}

// A count is the number of results that you get by making that value its facet's only tick.
pub proof fn a_count_is_what_its_tick_gives(catalog: [Garment], filters: Filters, tick: Tick) {
  spec others = filters.without_facet(tick.facet())
  spec ticked = others.with_tick(tick)
  claim exact_count(catalog, filters, tick) == find(catalog, ticked).size

  prove every garment: Garment {
    every variant: Variant {
      meets(ticked, garment, variant)
        == (meets(others, garment, variant) and is_true_of(tick, garment, variant))
    }
  }

  prove exact_count(catalog, filters, tick) == catalog.count(garment => appears(ticked, garment))
}
