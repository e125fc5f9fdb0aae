// Makes up the catalog. The seed is fixed, so everyone sees the same garments at every visit.
import random { Rng }
import ./garments {
  Color, Dollars, Fabric, Garment, Kind, LabelSize, Maker, Pattern, Style, Variant,
}

const seed = 7
const garments_per_style = 15

const places: List<Text> = [
  "Arbor", "Atlas", "Bayou", "Birch", "Bramble", "Cairn", "Canal", "Cedar", "Clover", "Cove",
  "Delta", "Dune", "Ember", "Fable", "Fern", "Ferry", "Gable", "Glen", "Harbor", "Heath", "Inlet",
  "Isle", "Jetty", "Juniper", "Kestrel", "Lark", "Linden", "Market", "Meadow", "Mesa", "Noon",
  "Orchard", "Pier", "Quarry", "Ridge", "Rowan", "Sorrel", "Studio", "Sunday", "Terrace", "Thistle",
  "Tide", "Upland", "Vale", "Willow", "Wren",
]

table fabrics_for(kind: Kind) -> List<Fabric> {
  :tees        => [:cotton, :linen]
  :shirts      => [:cotton, :linen, :denim, :silk]
  :knitwear    => [:wool, :cotton]
  :sweatshirts => [:cotton]
  :jackets     => [:cotton, :wool, :denim, :corduroy]
  :coats       => [:cotton, :wool]
  :dresses     => [:cotton, :linen, :silk]
  :overalls    => [:linen, :denim, :corduroy]
  :skirts      => [:linen, :wool, :denim, :corduroy, :silk]
  :pants       => [:cotton, :linen, :wool, :denim, :corduroy]
  :shorts      => [:cotton, :linen, :denim]
}

// A pattern that's listed twice is twice as likely.
table patterns_for(fabric: Fabric) -> List<Pattern> {
  :cotton or :linen   => [:plain, :plain, :striped, :striped, :checked, :dotted, :floral]
  :wool               => [:plain, :plain, :striped, :checked]
  :denim or :corduroy => [:plain]
  :silk               => [:plain, :dotted, :floral, :floral]
}

table usual_price(kind: Kind) -> Dollars {
  :tees                   => 30
  :shorts                 => 46
  :shirts or :sweatshirts => 66
  :skirts                 => 72
  :pants or :knitwear     => 90
  :dresses or :overalls   => 108
  :jackets                => 140
  :coats                  => 210
}

table markup_percent(maker: Maker) -> Int {
  :longacre         => 80
  :bruna            => 90
  :alder            => 100
  :kinu or :fjellby => 110
  :odile            => 130
}

pub fn make() -> List<Garment> {
  var rng = random.new(seed), catalog = List<Garment>()
  for style in Style.all {
    for place in rng.sample(places, garments_per_style) {
      catalog.push(make_garment(edit rng, catalog.size + 1, place, style))
    }
  }

  rng.shuffle(edit catalog)
  catalog
}

fn make_garment(edit rng: Rng, id: Int, place: Str, style: Style) -> Garment {
  maker = one_of(edit rng, Maker.all)
  fabric = one_of(edit rng, fabrics_for(style.kind))
  pattern = one_of(edit rng, patterns_for(fabric))
  price = usual_price(style.kind) * (markup_percent(maker) + rng.between(-12, 12)) / 100
  variants = make_variants(edit rng, price)
  Garment { id, name: "{place} {style.label}", style, maker, fabric, pattern, variants }
}

// The gaps are deliberate. Each color has its own run of sizes and its own price, some sizes have
// sold out, and the last few of others are marked down.
fn make_variants(edit rng: Rng, base_price: Dollars) -> List<Variant> {
  var variants = List<Variant>()
  for color in rng.sample(Color.all, rng.between(2, 5)) {
    full_price = base_price * one_of(edit rng, [100, 100, 106, 112]) / 100
    is_clearing = rng.chance(0.1)
    for size in make_size_run(edit rng) {
      stock = if rng.chance(0.2) { 0 } else { rng.between(1, 14) }
      percent = if is_clearing and stock <= 7 { one_of(edit rng, [60, 75]) } else { 100 }
      variants.push(Variant { color, size, price: full_price * percent / 100, full_price, stock })
    }
  }

  variants
}

fn make_size_run(edit rng: Rng) -> List<LabelSize> {
  missing_at_an_end = [0, 0, 0, 1, 2, 3]
  from = one_of(edit rng, missing_at_an_end)
  to = LabelSize.all.size - one_of(edit rng, missing_at_an_end)
  LabelSize.all[from..to]
}

fn one_of<T: Copy>(edit rng: Rng, choices: [T]) -> T {
  rng.choice(choices) else panic("there's nothing to choose from")
}
