// Which garments appear.
import ./filters { Filters, meets }
import ./garments { Garment, Variant }

// A garment that appears, with just those of its variants that meet the filters.
pub data Listing { garment: Garment, matches: List<Variant> } where matches.size > 0

pub spec fn appears(filters: Filters, garment: Garment) -> Bool {
  any variant in garment.variants { meets(filters, garment, variant) }
}

pub fn find(catalog: [Garment], filters: Filters) -> List<Listing> {
  claim result.map(listing => listing.garment)
    == catalog.filter(garment => appears(filters, garment))
  claim result.size == catalog.count(garment => appears(filters, garment))
  claim every listing in result {
    listing.matches
      == listing.garment.variants.filter(variant => meets(filters, listing.garment, variant))
  }

  var listings = List<Listing>()
  for garment in catalog {
    matches = filters.matching_variants(garment)
    if not matches.is_empty() { listings.push(Listing { garment, matches }) }
  }

  listings
}
