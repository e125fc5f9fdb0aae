// Which variant a card shows, and the order of the cards.
import ./garments { Color, LabelSize, Variant }
import ./products { Sku }
import ./results { Listing }

// What a shopper has chosen on one card. It's only a preference, and never overrides a filter.
pub data Choice { color: Color? = none, size: LabelSize? = none }

pub fn Choice.of(variant: Variant) -> Choice { Choice { color: variant.color, size: variant.size } }

// The size that's showing may only stand in for the chosen one, so it never replaces that.
pub fn Choice.with_color(self, color: Color, shown: Variant) -> Choice {
  Choice { color, size: @size else shown.size }
}

// A size is chosen among those of the color that's showing, so that color is chosen with it.
pub fn Choice.of_size(size: LabelSize, shown: Variant) -> Choice {
  Choice { color: shown.color, size }
}

// Under Featured, a card on which nothing is chosen starts on a favorite, if one meets the filters.
// The favorites are in the tray's order.
pub fn card_variant(listing: Listing, choice: Choice, order: Order, favorites: [Sku]) -> Variant {
  claim listing.matches.has(result)

  spec follows_tray = choice == Choice {}
    and order == :featured
    and any sku in favorites { is_listed(listing, sku) }
  claim if not follows_tray { result == closest_match(listing, choice) }
  claim if follows_tray {
    any at in 0..favorites.size {
      favorites[at]
          == Sku { garment_id: listing.garment.id, color: result.color, size: result.size }
        and every later in at + 1..favorites.size { not is_listed(listing, favorites[later]) }
    }
  }

  if choice == Choice {} and order == :featured {
    for sku in reverse favorites {
      if sku.garment_id != listing.garment.id { continue }
      favorite = listing.matches.first_where(it => it.color == sku.color and it.size == sku.size)
      if favorite is some(variant) { return variant }
    }
  }

  closest_match(listing, choice)
}

spec fn is_listed(listing: Listing, sku: Sku) -> Bool {
  sku.garment_id == listing.garment.id
    and any variant in listing.matches { variant.color == sku.color and variant.size == sku.size }
}

// What a sort by price goes by, and what the search offers.
pub fn cheapest_match(listing: Listing) -> Variant {
  claim listing.matches.has(result)
  claim every other in listing.matches { result.price <= other.price }

  closest_match(listing, Choice {})
}

// The chosen color comes first, then the chosen size, and then the lowest price.
fn closest_match(listing: Listing, choice: Choice) -> Variant {
  claim listing.matches.has(result)
  claim if choice == Choice {} {
    every other in listing.matches { result.price <= other.price }
  }

  // A chosen color is honored if it matches at all, and a size unless that would cost the color.
  claim every other in listing.matches {
    if choice.color == other.color { result.color == other.color }
  }

  claim every other in listing.matches {
    if choice.size == other.size and (other.color == result.color or choice.color != result.color) {
      result.size == other.size
    }
  }

  claim every other in listing.matches {
    if are_equally_chosen(choice, other, result) {
      result.price < other.price
        or (result.price == other.price
          and if listing.own_size is none {
            steps_from_medium(result.size) <= steps_from_medium(other.size)
          } else {
            Int(result.size) <= Int(other.size)
          })
    }
  }

  best = listing.matches.min_by(variant => {
    rank = rank_in_a_tie(listing, variant.size)
    (choice.color != variant.color, choice.size != variant.size, variant.price, rank)
  })

  best else panic("a listing always has a match")
}

// A tie in price goes to the smaller size if the shopper has a size of their own, and otherwise to
// the nearest to medium.
fn rank_in_a_tie(listing: Listing, size: LabelSize) -> Int {
  if listing.own_size is none { (Int(size) - Int(LabelSize.m)).abs() } else { Int(size) }
}

spec fn are_equally_chosen(choice: Choice, a: Variant, b: Variant) -> Bool {
  (choice.color == a.color) == (choice.color == b.color)
    and (choice.size == a.size) == (choice.size == b.size)
}

spec fn steps_from_medium(size: LabelSize) -> Int {
  match size {
    :m => 0
    :s | :l => 1
    :xs | :xl => 2
    :xxl => 3
    :xxxl => 4
  }
}

pub fn colors_of(variants: [Variant]) -> List<Color> {
  claim every color: Color {
    result.has(color) == any variant in variants { variant.color == color }
  }

  Color.all.filter(color => variants.any(variant => variant.color == color))
}

pub table Order | label: Str {
  featured      | "Featured"
  cheapest      | "Price, low to high"
  dearest       | "Price, high to low"
}

pub fn in_order(listings: [Listing], order: Order) -> List<Listing> {
  claim is_permutation(result, listings)
  claim every later in 0..result.size {
    every earlier in 0..later { not goes_before(order, result[later], result[earlier]) }
  }

  claim keeps_ties(result, listings, (a, b) => goes_before(order, a, b))
  claim if order == :featured { result == listings }

  // Comparing two cards' cheapest matches is the same as comparing all their matches.
  prove every a in listings {
    every b in listings {
      undercuts(a, b) == (cheapest_match(a).price < cheapest_match(b).price)
    }
  }

  listings.sorted_by(listing => match order {
    :featured => 0
    :cheapest => cheapest_match(listing).price
    :dearest => -cheapest_match(listing).price
  })
}

// A card is placed by the lowest price among its matches, whichever way the prices run.
spec fn goes_before(order: Order, a: Listing, b: Listing) -> Bool {
  (order == :cheapest and undercuts(a, b)) or (order == :dearest and undercuts(b, a))
}

spec fn undercuts(a: Listing, b: Listing) -> Bool {
  any variant in a.matches {
    every other in b.matches { variant.price < other.price }
  }
}
