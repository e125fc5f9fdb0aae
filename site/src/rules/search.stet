// What the search suggests: ticks that a phrase names, and garments by name. Searching is then no
// filter of its own, and can't get around the rule about single variants.
import ./facets { Tick }
import ./filters { Filters, meets }
import ./garments { Garment }
import ./names { finds_name, is_named }
import ./phrases { is_understood, readings, was_asked_for }
import ./products { Product }
import ./results { count_listed }
import ./showing
import ./vocabulary { is_passed_over, words_in }

const most_of_each_kind = 5

pub type Suggestion = ticks(ticks: List<Tick>, garments: Size) | product(Product)

pub fn suggest(catalog: [Garment], filters: Filters, phrase: Str) -> List<Suggestion> {
  spec typed = words_in(phrase)
  claim every suggestion in result {
    if suggestion is :ticks(ticks, _) {
      every tick in ticks { was_asked_for(typed, tick) }
    }
  }

  claim every suggestion in result {
    if suggestion is :ticks(_, _) {
      every at in 0..typed.size - 1 { is_understood(typed, at) }
    }
  }

  claim every suggestion in result {
    if suggestion is :ticks(ticks, count) {
      count == catalog.count(garment => results.appears(filters.switched_to(ticks), garment))
    }
  }

  // The same ticks are never offered twice. The arrow keys would stick at the repeat.
  claim every later in 0..result.size {
    every earlier in 0..later {
      result[later] is :product(_) or result[earlier] != result[later]
    }
  }

  // A name can't get around the filters.
  claim every suggestion in result {
    if suggestion is :product(product) {
      catalog.has(product.garment)
        and is_named(typed, product.garment)
        and is_cheapest_match(filters, product)
    }
  }

  // If there's no suggestion, the filters really do hide every garment with that name.
  claim if result.is_empty() {
    every garment in catalog {
      not (is_named(typed, garment) and results.appears(filters, garment))
    }
  }

  words = words_in(phrase)
  if words.all(word => is_passed_over(word)) { return [] }

  var tick_lists = without_repeats(readings(words))
  var named = results.find(catalog, filters).filter(listing => finds_name(words, listing.garment))
  tick_lists.truncate(most_of_each_kind)
  named.truncate(most_of_each_kind)

  by_ticks =
    tick_lists.map(it => Suggestion.ticks(it, count_listed(catalog, filters.switched_to(it))))
  by_name = named.map(it => Suggestion.product(Product {
    garment: it.garment,
    variant: showing.cheapest_match(it),
  }))

  by_ticks + by_name
}

// The number of garments that the phrase would find by name with no ticks and no measurements.
pub fn count_named(catalog: [Garment], phrase: Str) -> Size {
  spec typed = words_in(phrase)
  claim result
    == catalog.count(garment => is_named(typed, garment) and results.appears(Filters {}, garment))

  words = words_in(phrase)
  named = catalog.filter(garment => finds_name(words, garment))

  // Without this, the proof takes a long search.
  prove named == catalog.filter(garment => is_named(typed, garment))
  count_listed(named, Filters {})
}

spec fn is_cheapest_match(filters: Filters, product: Product) -> Bool {
  product.garment.variants.has(product.variant)
    and meets(filters, product.garment, product.variant)
    and every other in product.garment.variants {
      if meets(filters, product.garment, other) { product.variant.price <= other.price }
    }
}

// A last word that could become either of two earlier ones gives the same reading twice.
fn without_repeats(tick_lists: [List<Tick>]) -> List<List<Tick>> {
  claim every ticks in result { tick_lists.has(ticks) }
  claim every later in 0..result.size {
    every earlier in 0..later { result[earlier] != result[later] }
  }

  var kept = List<List<Tick>>()
  for ticks in tick_lists { kept.push_unique(ticks) }

  kept
}
