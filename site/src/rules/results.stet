// Which garments appear.
import ./filters { Filters, meets }
import ./fittings
import ./garments { Garment, LabelSize, Variant }
import ./size_rule

// A garment that appears, with just those of its variants that meet the filters. It has the
// shopper's own size if a measurement that they've given matters, even if that size has sold out.
pub data Listing { garment: Garment, matches: List<Variant>, own_size: LabelSize? }
  where matches.size > 0

pub fn Listing.is_size_up(self, variant: Variant) -> Bool {
  @own_size is some(size) and variant.size != size
}

pub spec fn appears(filters: Filters, garment: Garment) -> Bool {
  any variant in garment.variants { meets(filters, garment, variant) }
}

pub fn find(catalog: [Garment], filters: Filters) -> List<Listing> {
  claim result.map(listing => listing.garment)
    == catalog.filter(garment => appears(filters, garment))
  claim result.size == catalog.count(garment => appears(filters, garment))
  claim every listing in result {
    listing.matches
      == listing.garment.variants.filter(variant => meets(filters, listing.garment, variant))
  }

  claim every listing in result { listing.own_size == own_size_in(filters, listing.garment) }

  var listings = List<Listing>()
  for garment in catalog {
    matches = filters.matching_variants(garment)
    if not matches.is_empty() {
      listings.push(Listing { garment, matches, own_size: own_size_in(filters, garment) })
    }
  }

  listings
}

// The number of listings that `find` would give, without the work of making them.
pub fn count_listed(catalog: [Garment], filters: Filters) -> Size {
  claim result == catalog.count(garment => appears(filters, garment))

  catalog.count(garment => not filters.matching_variants(garment).is_empty())
}

fn own_size_in(filters: Filters, garment: Garment) -> LabelSize? {
  claim every size: LabelSize {
    (result == size)
      == (size_rule.is_measured_for(filters.body, garment)
        and size_rule.is_smallest_wearable(filters.body, filters.leeway, garment, size))
  }

  proof fittings.fitting_finds_their_size(filters.body, filters.leeway, garment)
  fitting = filters.fitting(garment)
  if fitting.is_measured() { fitting.best_size() } else { none }
}
