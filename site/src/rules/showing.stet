// Which variant a card shows, and the order of the cards.
import ./garments { Color, LabelSize, Variant }
import ./results { Listing }

// What a shopper has chosen on one card. It's only a preference, and never overrides a filter.
pub data Choice { color: Color? = none, size: LabelSize? = none }

// The chosen color comes first, then the chosen size, then the lowest price, and then the size
// that's nearest to medium.
pub fn shown_variant(listing: Listing, choice: Choice = Choice {}) -> Variant {
  claim listing.matches.has(result)
  claim if choice == Choice {} {
    every other in listing.matches { result.price <= other.price }
  }

  best = listing.matches.min_by(variant => {
    from_medium = (Int(variant.size) - Int(LabelSize.m)).abs()
    (choice.color != variant.color, choice.size != variant.size, variant.price, from_medium)
  })

  best else panic("a listing always has a match")
}

pub fn colors_of(variants: [Variant]) -> List<Color> {
  Color.all.filter(color => variants.any(variant => variant.color == color))
}

pub table Order | label: Str {
  featured      | "Featured"
  cheapest      | "Price, low to high"
  dearest       | "Price, high to low"
}

pub fn in_order(listings: [Listing], order: Order) -> List<Listing> {
  claim is_permutation(result, listings)

  listings.sorted_by(listing => match order {
    :featured => 0
    :cheapest => shown_variant(listing).price
    :dearest => -shown_variant(listing).price
  })
}
