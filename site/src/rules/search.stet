// Turns a phrase such as "blue medium dress" into ticks. Searching is then no filter of its own,
// and can't get around the rule about single variants.
import ./facets { Facet, Tick }
import ./filters { Filters }
import ./garments { Garment }
import ./products { Product }
import ./results
import ./showing

const most_of_each_kind = 5

pub type Suggestion = ticks(ticks: List<Tick>, garments: Size) | product(Product)

pub fn suggest(catalog: [Garment], filters: Filters, phrase: Str) -> List<Suggestion> {
  words = words_in(phrase)
  if words.is_empty() { return [] }

  var tick_lists = readings(words)
  var named = results.find(catalog, filters)
    .filter(listing => words.all(word => has_word_starting(listing.garment.name, word)))
  tick_lists.truncate(most_of_each_kind)
  named.truncate(most_of_each_kind)

  tick_lists.map(
    ticks => Suggestion.ticks(ticks, results.find(catalog, filters.switched_to(ticks)).size)
  )
    + named.map(it => Suggestion.product(Product {
      garment: it.garment,
      variant: showing.shown_variant(it),
    }))
}

// The last word may be unfinished, so there's a reading for each thing that it could become.
fn readings(words: [Text]) -> List<List<Tick>> {
  var earlier = Filters {}
  for word in words[..words.size - 1] {
    best = copy (ticks_called(word).first() else return [])
    earlier = earlier.with_tick(best)
  }

  ticks_called(words[words.size - 1]).map(tick => (copy earlier).with_tick(tick).ticks)
}

// A whole word comes first, so that "l" is the size before it's linen.
fn ticks_called(word: Str) -> List<Tick> {
  Facet.all
    .flat_map(facet => facet.ticks())
    .filter(tick => has_word_starting(keywords(tick), word))
    .sorted_by(tick => not words_in(keywords(tick)).has(word))
}

fn keywords(tick: Tick) -> Text {
  match tick {
    // A band's words would mislead, as "100" would for someone who meant "under 100".
    :price(_) => ""
    :size(:s) => "s small"
    :size(:m) => "m medium"
    :size(:l) => "l large"
    :size(size) => "{size.label} {size.name}"
    :color(:gray) => "gray grey"
    :kind(:tees) => "tees t-shirts"
    :kind(:knitwear) => "knitwear sweaters"
    :kind(:pants) => "pants trousers"
    else => tick.label()
  }
}

fn has_word_starting(text: Str, start: Str) -> Bool {
  words_in(text).any(word => word.starts_with(start))
}

fn words_in(text: Str) -> List<Text> {
  plain =
    text.lower_ascii().replace(",", " ").replace("extra large", "xl").replace("extra small", "xs")
  var words = List<Text>()
  for word in plain.words() {
    if word is not "in" | "on" | "and" | "or" | "&" | "size" { words.push(word) }
  }

  words
}
