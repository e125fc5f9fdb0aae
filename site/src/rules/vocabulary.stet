// The words that the search knows, and how a text is split into words.
import unicode
import ./facets { Tick }

// Each way to name a value in full, in one word or in two.
pub fn terms_for(tick: Tick) -> List<Text> {
  match tick {
    // A band's words would mislead, as "100" would for someone who meant "under 100".
    :price(_) => []
    :size(:xs) => ["xs", "x small", "x-small", "extra small", "extra-small"]
    :size(:s) => ["s", "small"]
    :size(:m) => ["m", "medium"]
    :size(:l) => ["l", "large"]
    :size(:xl) => ["xl", "x large", "x-large", "extra large", "extra-large"]
    :size(:xxl) => ["2xl", "xxl", "xx large", "xx-large"]
    :size(:xxxl) => ["3xl", "xxxl", "xxx large", "xxx-large"]
    :color(:gray) => ["gray", "grey", "ash gray", "ash grey"]
    :color(:navy) => ["navy", "navy blue"]
    :kind(:tees) => [
      "tee", "tees", "t shirt", "t shirts", "tshirt", "tshirts", "t-shirt", "t-shirts", "tee shirt",
      "tee shirts", "tee-shirt", "tee-shirts",
    ]
    :kind(:shirts) => ["shirt", "shirts"]
    :kind(:knitwear) => ["knitwear", "sweater", "sweaters"]
    :kind(:sweatshirts) => ["sweatshirt", "sweatshirts"]
    :kind(:jackets) => ["jacket", "jackets"]
    :kind(:coats) => ["coat", "coats"]
    :kind(:dresses) => ["dress", "dresses", "shirt dress", "shirt dresses"]
    :kind(:overalls) => ["overall", "overalls"]
    :kind(:skirts) => ["skirt", "skirts"]
    :kind(:pants) => ["pant", "pants", "trouser", "trousers"]
    :kind(:shorts) => ["short", "shorts"]
    :on_sale => ["sale"]
    :maker(:alder) => ["alder", "ash"]
    else => [tick.label().lower_ascii()]
  }
}

pub fn is_passed_over(word: Str) -> Bool {
  word is "a" | "an" | "the" | "in" | "on" | "and" | "or" | "&" | "size"
}

pub fn words_in(text: Str) -> List<Text> {
  plain = text.lower_ascii().replace(",", " ")
  var words = List<Text>()
  for word in unicode.words(plain) { words.push(word) }

  words
}
