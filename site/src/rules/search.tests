import sim
import ./catalog
import ./facets { Facet }
import ./garments { Style }
import ./samples { small_catalog }

fn offered(phrase: Str, ticks: List<Tick> = []) -> List<Text> {
  suggest(small_catalog(), Filters { ticks }, phrase).map(suggestion => match suggestion {
    :ticks(found, count) => "{found.map(tick => tick.label()).join(" ")}: {count}"
    :product(product) => product.title()
  })
}

test "a phrase becomes ticks, with the count that they would give" {
  expect offered(" Blue, in med") == ["Blue M: 1"]
  expect offered("alder & ash on sale") == ["Alder & Ash On sale: 1"]
  expect offered("l bl") == ["L Black: 0", "L Blue: 1"]
  expect offered("red", ticks: [:color(:green), :size(:m)]) == ["Red: 1"]
  expect offered(each("", "in", "zebra blue")) == []
}

test "any kind of space comes between words" {
  expect offered(each("blue\u{a0}medium", "blue\u{3000}medium\u{202f}")) == ["Blue M: 1"]
}

test "a name finds only what meets the filters" {
  expect offered("crew", ticks: [:size(:m)]) == ["Sample Crew Tee, Red, M"]
  expect offered("crew", ticks: [:size(:m), :color(:blue)]) == []
}

test "a name's count leaves out what no change of filters would bring back" {
  // The sundress has sold out, and the tank has no variants.
  expect count_named(small_catalog(), "sample") == 3
  expect count_named(small_catalog(), "the cr tee") == 1
  expect count_named(small_catalog(), each("sundress", "tank", "zzz", "the", "")) == 0
}

test "any word of a name may be shortened, and articles are passed over" {
  expect offered(each("sam cr t", "the crew tee")) == ["Sample Crew Tee, Blue, S"]
  expect offered("s button-d") == ["Sample Button-Down, Blue, L"]
}

test "a name is found without its hyphen" {
  expect offered("button down") == ["Sample Button-Down, Blue, L"]
}

test "a term in two words needs both of them, whole and side by side" {
  expect offered(each("t sh", "x lar", "extra lar", "x in large", "t a shirt", "x larger")) == []
  expect offered(each("xx small", "2 x large", "xxxx large", "extra extra large", "xextra large"))
    == []
  expect offered("coat shirt") == ["Coats Shirts: 1"]
}

test "a term with a hyphen is one word, so it may be unfinished" {
  expect offered("extra") == ["XS: 0", "XL: 0"]
  expect offered(each("extra-l", "x-l")) == ["XL: 0"]
}

test "a word that's passed over still counts as the last" {
  expect offered("bl in") == [] and offered("blue a") == ["Blue: 2"]
}

// What a shopper may call a value besides its label. It's written from the tickets, and shares
// nothing with the search's own words.
const other_spellings: List<(Tick, Text)> = [
  (:size(:xs), "x small/x-small/extra small/extra-small"),
  (:size(:s), "small"),
  (:size(:m), "medium"),
  (:size(:l), "large"),
  (:size(:xl), "x large/x-large/extra large/extra-large"),
  (:size(:xxl), "xxl/xx large/xx-large"),
  (:size(:xxxl), "xxxl/xxx large/xxx-large"),
  (:color(:gray), "grey/ash gray/ash grey"),
  (:color(:navy), "navy blue"),
  (:kind(:tees), "tee/t shirt/t shirts/tshirt/tshirts/t-shirt/t-shirts"),
  (:kind(:tees), "tee shirt/tee shirts/tee-shirt/tee-shirts"),
  (:kind(:shirts), "shirt"),
  (:kind(:knitwear), "sweater/sweaters"),
  (:kind(:sweatshirts), "sweatshirt"),
  (:kind(:jackets), "jacket"),
  (:kind(:coats), "coat"),
  (:kind(:dresses), "dress/shirt dress/shirt dresses"),
  (:kind(:overalls), "overall"),
  (:kind(:skirts), "skirt"),
  (:kind(:pants), "pant/trouser/trousers"),
  (:kind(:shorts), "short"),
  (:on_sale, "sale"),
  (:maker(:alder), "alder/ash"),
]

// A term with no meaning is passed over.
data Term { text: Text, meaning: Tick? }

fn make_glossary() -> List<Term> {
  var terms = List<Term>()
  for text in "a an the in on and or & size".words() { terms.push(Term { text, meaning: none }) }
  for tick in Facet.all.filter(facet => facet != :price).flat_map(facet => facet.ticks()) {
    terms.push(Term { text: tick.label().lower_ascii(), meaning: tick })
  }

  for (tick, spellings) in other_spellings {
    for text in spellings.split('/') { terms.push(Term { text, meaning: tick }) }
  }

  terms
}

const glossary = make_glossary()
const single_words = glossary.filter(term => not term.text.has(' '))

fn draw_terms(count: Size) -> List<Term> { List.filled_by(count, _ => sim.one_of(glossary)) }

fn typed(terms: [Term]) -> Text { terms.map(term => term.text).join(" ") }

// Two neighbors that spell a term, as "navy" and "blue" do, mean just that term.
fn meant(terms: [Term]) -> Set<Tick> {
  var ticks = Set<Tick>(), at = 0
  while at < terms.size {
    both = typed(terms[at..min(at + 2, terms.size)])
    joined = glossary.first_where(term => term.text == both)
    if (joined else terms[at]).meaning is some(tick) { ticks.add(tick) }
    at += if joined is none { 1 } else { 2 }
  }

  ticks
}

// Every way to stop typing a word before it's a term.
fn unfinished_words() -> Set<Text> {
  starts =
    single_words.flat_map(term => List.filled_by(term.text.size, n => "{term.text[..n + 1]}"))
  Set.of(starts.filter(start => glossary.all(term => term.text != start)))
}

fn ticks_offered(phrase: Str) -> List<Set<Tick>> {
  suggest([], Filters {}, phrase)
    .filter_map(suggestion => if suggestion is :ticks(ticks, _) { Set.of(ticks) } else { none })
}

test "a phrase of whole terms first offers just what they name" (_seed: Int) {
  terms = draw_terms(1 + Sim.below(6))
  phrase = typed(terms).upper_ascii().replace(" ", sim.one_of([" ", "  ", ", "]))
  if meant(terms).is_empty() {
    expect ticks_offered(phrase) == []
  } else {
    expect ticks_offered(phrase).first() == meant(terms)
  }
}

test "each term means the same wherever it stands" {
  wool = Term { text: "wool", meaning: :fabric(:wool) }
  for term in glossary {
    expect ticks_offered(typed([term, wool])) == [meant([term, wool])]
    expect ticks_offered(typed([wool, term])).first() == meant([term, wool])
    expect ticks_offered("{typed([wool, term])} in") == [meant([term, wool])]
  }
}

test "any two terms side by side offer just what they mean together" {
  for first in glossary {
    for second in glossary {
      expect (ticks_offered(typed([first, second])).first() else Set()) == meant([first, second])
    }
  }
}

test "what the shop calls a style never ticks any category but its own" {
  for style in Style.all {
    expect ticks_offered(style.label).all(offer => offer == Set.of([Tick.kind(style.kind)]))
  }
}

test "an unfinished last word offers the values that complete it, up to five" {
  // How many of the earlier words are themselves ways to finish the last.
  repeats = each(0, 2, 4)
  for start in unfinished_words() {
    finished = single_words.filter(term => term.text.starts_with(start))
    before = draw_terms(Sim.below(3)) + List.filled_by(repeats, _ => sim.one_of(finished))
    completions = meant(finished)
    var allowed = List<Set<Tick>>()
    for tick in completions {
      offer = meant(before + [Term { text: start, meaning: tick }])
      if not allowed.has(offer) { allowed.push(offer) }
    }

    offers = ticks_offered("{typed(before)} {start}")
    expect offers.size == min(allowed.size, 5) and offers.all(offer => allowed.has(offer))
    if allowed.size <= 5 { expect allowed.all(offer => offers.has(offer)) }
  }
}

test "an unfinished word anywhere else offers no ticks" {
  for start in unfinished_words() {
    (before, after) = (draw_terms(Sim.below(3)), draw_terms(1 + Sim.below(2)))
    expect ticks_offered("{typed(before)} {start} in") == []

    // "x" isn't unfinished when "large" comes next.
    if glossary.all(term => term.text != "{start} {after[0].text}") {
      expect ticks_offered("{typed(before)} {start} {typed(after)}") == []
    }
  }
}

test "a name offers its first five garments that meet the filters" {
  sold_out = samples.garment(0, :cardigan, :kinu, [samples.variant(:red, :m, stock: 0)])
  cardigans = [sold_out]
    + List.filled_by(6, i => samples.garment(i + 1, :cardigan, :kinu, [samples.variant(:red, :m)]))
  expect garments_offered(cardigans, "cardigan") == [1, 2, 3, 4, 5]
}

fn garments_offered(among: [Garment], phrase: Str) -> List<Int> {
  suggest(among, Filters {}, phrase)
    .filter_map(it => if it is :product(product) { product.garment.id } else { none })
}

// This splits a name by itself, and not as the search does.
const not_letters = ascii_set_where(c => c is not ('a'..='z'))

test "every garment is found by its name, by its words, and by any start of any one of them" {
  for garment in catalog.make() {
    name = garment.name.lower_ascii()
    words = name.split_in(not_letters)
    starts = words.flat_map(word => List.filled_by(word.size, n => "{word[..n + 1]}"))
    for phrase in starts + [copy garment.name, words.join(" ")] {
      if glossary.has(Term { text: phrase, meaning: none }) { continue }
      expect garments_offered([garment], phrase) == [garment.id]
    }
  }
}
