// Turns a phrase such as "blue medium dress" into ticks. Searching is then no filter of its own,
// and can't get around the rule about single variants.
import unicode
import ./facets { Tick, all_ticks }
import ./filters { Filters, meets }
import ./garments { Garment, Kind }
import ./products { Product }
import ./results { count_listed }
import ./showing

const most_of_each_kind = 5

pub type Suggestion = ticks(ticks: List<Tick>, garments: Size) | product(Product)

pub fn suggest(catalog: [Garment], filters: Filters, phrase: Str) -> List<Suggestion> {
  spec typed = words_in(phrase)
  claim every suggestion in result {
    if suggestion is :ticks(ticks, _) {
      every tick in ticks { was_asked_for(typed, tick) }
    }
  }

  claim every suggestion in result {
    if suggestion is :ticks(_, _) {
      every at in 0..typed.size - 1 { is_understood(typed, at) }
    }
  }

  claim every suggestion in result {
    if suggestion is :ticks(ticks, count) {
      count == catalog.count(garment => results.appears(filters.switched_to(ticks), garment))
    }
  }

  // The same ticks are never offered twice. The arrow keys would stick at the repeat.
  claim every later in 0..result.size {
    every earlier in 0..later {
      result[later] is :product(_) or result[earlier] != result[later]
    }
  }

  // A name can't get around the filters.
  claim every suggestion in result {
    if suggestion is :product(product) {
      catalog.has(product.garment)
        and is_named(typed, product.garment)
        and is_cheapest_match(filters, product)
    }
  }

  // If there's no suggestion, the filters really do hide every garment with that name.
  claim if result.is_empty() {
    every garment in catalog {
      not (is_named(typed, garment) and results.appears(filters, garment))
    }
  }

  words = words_in(phrase)
  if words.all(word => is_passed_over(word)) { return [] }

  var tick_lists = without_repeats(readings(words))
  var named = results.find(catalog, filters).filter(listing => finds_name(words, listing.garment))
  tick_lists.truncate(most_of_each_kind)
  named.truncate(most_of_each_kind)

  tick_lists.map(
    ticks => Suggestion.ticks(ticks, count_listed(catalog, filters.switched_to(ticks)))
  )
    + named.map(it => Suggestion.product(Product {
      garment: it.garment,
      variant: showing.cheapest_match(it),
    }))
}

// The number of garments that the phrase would find by name with no ticks and no measurements.
pub fn count_named(catalog: [Garment], phrase: Str) -> Size {
  spec typed = words_in(phrase)
  claim result
    == catalog.count(garment => is_named(typed, garment) and results.appears(Filters {}, garment))

  words = words_in(phrase)
  count_listed(catalog.filter(garment => finds_name(words, garment)), Filters {})
}

fn finds_name(words: [Text], garment: Garment) -> Bool {
  claim result == is_named(words, garment)

  words.any(word => not is_passed_over(word))
    and words.all(word => is_passed_over(word) or has_word_starting(garment.name, word))
}

spec fn is_named(words: [Text], garment: Garment) -> Bool {
  (any word in words { not is_passed_over(word) }) and every word in words {
    is_passed_over(word) or any part in words_in_name(garment.name) { part.starts_with(word) }
  }
}

spec fn is_cheapest_match(filters: Filters, product: Product) -> Bool {
  product.garment.variants.has(product.variant)
    and meets(filters, product.garment, product.variant)
    and every other in product.garment.variants {
      if meets(filters, product.garment, other) { product.variant.price <= other.price }
    }
}

// The shopper named the tick in full, in one word or in two, or it completes their last word.
spec fn was_asked_for(words: [Text], tick: Tick) -> Bool {
  any at in 0..words.size {
    terms_for(tick).has(words[at])
      or (at + 1 < words.size and terms_for(tick).has("{words[at]} {words[at + 1]}"))
      or (at + 1 == words.size and any term in terms_for(tick) { term.starts_with(words[at]) })
  }
}

// The word is passed over, or names a value, either alone or with the word on one side of it.
spec fn is_understood(words: [Text], at: Int) -> Bool {
  require 0 <= at < words.size

  is_passed_over(words[at])
    or is_term(words[at])
    or (at + 1 < words.size and is_term("{words[at]} {words[at + 1]}"))
    or (at > 0 and is_term("{words[at - 1]} {words[at]}"))
}

spec fn is_term(text: Str) -> Bool {
  any tick: Tick { terms_for(tick).has(text) }
}

// Only the last word may be unfinished, and there's a reading for each thing that it could become.
// Any other word that isn't understood leaves no reading, since a guess could be wrong.
fn readings(words: [Text]) -> List<List<Tick>> {
  claim every ticks in result {
    every tick in ticks { was_asked_for(words, tick) }
  }

  claim result.is_empty() or every i in 0..words.size - 1 { is_understood(words, i) }

  var earlier = Filters {}, at = 0
  while at < words.size {
    invariant every tick in earlier.ticks { was_asked_for(words, tick) }

    invariant 0 <= at <= words.size and every i in 0..at { is_understood(words, i) }

    is_last = at == words.size - 1
    if not is_last and tick_called("{words[at]} {words[at + 1]}") is some(tick) {
      earlier = earlier.with_tick(tick)
      at += 2
    } else if is_passed_over(words[at]) {
      at += 1
    } else if is_last {
      return completions(words[at]).map(tick => (copy earlier).with_tick(tick).ticks)
    } else {
      earlier = earlier.with_tick(tick_called(words[at]) else return [])
      at += 1
    }
  }

  [earlier.ticks]
}

// A last word that could become either of two earlier ones gives the same reading twice.
fn without_repeats(tick_lists: [List<Tick>]) -> List<List<Tick>> {
  claim every ticks in result { tick_lists.has(ticks) }
  claim every later in 0..result.size {
    every earlier in 0..later { result[earlier] != result[later] }
  }

  var kept = List<List<Tick>>()
  for ticks in tick_lists { kept.push_unique(ticks) }

  kept
}

fn tick_called(term: Str) -> Tick? { all_ticks.first_where(tick => terms_for(tick).has(term)) }

// A whole word comes first, so that "l" is the size before it's linen.
fn completions(start: Str) -> List<Tick> {
  all_ticks.filter(tick => completes(tick, start)).sorted_by(tick => not terms_for(tick).has(start))
}

fn completes(tick: Tick, start: Str) -> Bool {
  terms_for(tick).any(term => term.starts_with(start) and not term.has(' '))
}

// Each way to name a value in full, in one word or in two.
fn terms_for(tick: Tick) -> List<Text> {
  match tick {
    // A band's words would mislead, as "100" would for someone who meant "under 100".
    :price(_) => []
    :size(:xs) => ["xs", "x small", "x-small", "extra small", "extra-small"]
    :size(:s) => ["s", "small"]
    :size(:m) => ["m", "medium"]
    :size(:l) => ["l", "large"]
    :size(:xl) => ["xl", "x large", "x-large", "extra large", "extra-large"]
    :size(:xxl) => ["2xl", "xxl", "xx large", "xx-large"]
    :size(:xxxl) => ["3xl", "xxxl", "xxx large", "xxx-large"]
    :color(:gray) => ["gray", "grey", "ash gray", "ash grey"]
    :color(:navy) => ["navy", "navy blue"]
    :kind(kind) => terms_for_kind(kind)
    :on_sale => ["sale"]
    :maker(:alder) => ["alder", "ash"]
    else => [tick.label().lower_ascii()]
  }
}

const tee_terms: List<Text> = [
  "tee", "tees", "t shirt", "t shirts", "tshirt", "tshirts", "t-shirt", "t-shirts", "tee shirt",
  "tee shirts", "tee-shirt", "tee-shirts",
]

table terms_for_kind(kind: Kind) -> List<Text> {
  :tees        => tee_terms
  :shirts      => ["shirt", "shirts"]
  :knitwear    => ["knitwear", "sweater", "sweaters"]
  :sweatshirts => ["sweatshirt", "sweatshirts"]
  :jackets     => ["jacket", "jackets"]
  :coats       => ["coat", "coats"]
  :dresses     => ["dress", "dresses", "shirt dress", "shirt dresses"]
  :overalls    => ["overall", "overalls"]
  :skirts      => ["skirt", "skirts"]
  :pants       => ["pant", "pants", "trouser", "trousers"]
  :shorts      => ["short", "shorts"]
}

fn is_passed_over(word: Str) -> Bool {
  word is "a" | "an" | "the" | "in" | "on" | "and" | "or" | "&" | "size"
}

fn has_word_starting(name: Str, start: Str) -> Bool {
  words_in_name(name).any(word => word.starts_with(start))
}

// "V-Neck" counts both as one word and as two.
fn words_in_name(name: Str) -> List<Text> { words_in(name) + words_in(name.replace("-", " ")) }

fn words_in(text: Str) -> List<Text> {
  plain = text.lower_ascii().replace(",", " ")
  var words = List<Text>()
  for word in unicode.words(plain) { words.push(word) }

  words
}
