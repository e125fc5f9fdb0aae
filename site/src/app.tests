// Compares the whole page with a slow model of the brief. The model works on the words that the
// page prints, and shares only the catalog and the charts' numbers with the real code.
import test_tabs { css, open_tab }
import ./rules/catalog
import ./rules/garments { Garment, LabelSize, Variant }
import ./rules/sizing { Measure }
import ./views/reading { checkbox, total }

with test_tabs

// The facets are in the order that the page lists them.
const facet_names: List<Text> = [
  "size", "color", "kind", "price", "offer", "maker", "fabric", "pattern",
]

// Each tick is a facet's name and a value's label. The body is in centimeters.
data Wish { ticks: List<(Text, Text)> = [], body: List<(Measure, Int)> = [] }

fn value_in(facet: Str, garment: Garment, variant: Variant) -> Text {
  match facet {
    "size" => variant.size.label
    "color" => variant.color.label
    "kind" => garment.style.kind.label
    "price" if variant.price < 40 => "Under $40"
    "price" if variant.price < 70 => "$40 to $69"
    "price" if variant.price < 100 => "$70 to $99"
    "price" if variant.price < 150 => "$100 to $149"
    "price" => "$150 and up"
    "offer" => if variant.price == variant.full_price { "Full price" } else { "On sale" }
    "maker" => garment.maker.label
    "fabric" => garment.fabric.label
    else => garment.pattern.label
  }
}

fn Wish.sizes_for(self, garment: Garment) -> List<LabelSize> {
  ignored: Measure? = match garment.style.kind {
    :coats | :dresses | :overalls => none
    :skirts | :pants | :shorts => :chest
    else => :hips
  }

  given = @body.filter(((measure, _)) => ignored != measure)
  var sizes = LabelSize.all.filter(size => given.all(((measure, length)) => {
    cell = sizing.span(garment.maker, size, measure)
    cell.least / 10 - 6 <= length <= cell.most / 10
  }))

  if not given.is_empty() { sizes.truncate(1) }
  sizes
}

fn Wish.buyable(self, garment: Garment) -> List<Variant> {
  sizes = @sizes_for(garment)
  var variants = garment.variants.filter(it => it.stock > 0 and sizes.has(it.size))
  for (facet, _) in @ticks {
    variants.retain(it => @ticks.has((facet, value_in(facet, garment, it))))
  }

  variants
}

fn Wish.found(self, garments: [Garment]) -> List<Garment> {
  garments.filter(garment => not @buyable(garment).is_empty())
}

const wishes: List<Wish> = [
  Wish {},
  Wish { ticks: [("color", "Blue"), ("size", "M")] },
  Wish {
    ticks: [
      ("size", "XS"), ("color", "Red"), ("size", "3XL"), ("color", "Navy"), ("price", "$70 to $99"),
    ],
  },
  Wish {
    ticks: [("offer", "On sale"), ("maker", "Kinu"), ("maker", "Bruna")],
    body: [(:chest, 104)],
  },
  Wish {
    ticks: [("kind", "Dresses"), ("kind", "Pants"), ("fabric", "Linen"), ("pattern", "Plain")],
    body: [(:chest, 90), (:waist, 74), (:hips, 103)],
  },
]

test "every count and every card agrees with the model" {
  set_time_limit(120s)

  (wish, garments) = (each(wishes), catalog.make())
  tab = open_tab("/")
  for (measure, length) in wish.body { tab.type(measure.label, "{length}") }
  for (_, label) in wish.ticks { tab.click(checkbox(label)) }

  for facet in facet_names {
    others = wish.ticks.filter(tick => tick.0 != facet)
    expected = tab.texts(css(".facet-{facet} .name"))
      .map(label => "{Wish { ..wish, ticks: others + [(facet, label)] }.found(garments).size}")
    expect not expected.is_empty() and tab.texts(css(".facet-{facet} .count")) == expected
  }

  found = wish.found(garments)
  while tab.is_visible("Show more") { tab.click("Show more") }
  expect total(tab) == "{found.size} garments"
  expect tab.texts(css(".garment h3")) == found.map(garment => garment.name)

  (captions, prices) =
    (tab.texts(css(".garment .variant")), tab.texts(css(".garment .price strong")))
  for i, garment in found {
    variants = wish.buyable(garment)
    shown = variants.first_where(it => captions[i].ends_with("· {it.color.label}, {it.size.label}"))
    expect shown is some(variant) and prices[i] == "${variant.price}"
    expect shown?.price == variants.map(it => it.price).min()
  }
}

test "clicking and typing at random never breaks the page" {
  set_time_limit(120s)

  open_tab(each("/", "/?item=306.teal.m")).run_random_steps(60)
}
