// Follows README.md's example, and compares the whole rack with the slow model. visits.tests does
// that for a page that's changing.
import test_tabs { css, open_tab }
import ./model { Wish, facet_names }
import ./rules/catalog
import ./views/acting { show_all_cards }
import ./views/reading { checkbox, entries, first_card, headline, total, your_sizes }

with test_tabs

test "the example in README.md runs as shown" {
  (tab, parts) = (open_tab("/"), "h3, .price, .variant, .fit")
  expect total(tab) == "360 garments"
  tab.click(checkbox("Blue"))
  expect total(tab) == "90 garments"
  tab.click("M, 48 garments")
  expect headline(tab) == ["48 garments", "41 near misses left out."]
  expect first_card(tab, parts) == "Heath Shirt Dress | $125 | Kinu · Blue, M"
  tab.click("Try an example")
  expect entries(tab) == ["95", "78", "101"] and your_sizes(tab)[2] == "M M M L S L"
  expect total(tab) == "20 garments"
  expect first_card(tab, parts)
    == "Birch Shirt Dress | $118 | Alder & Ash · Blue, M | Fits your chest, waist and hips"
}

const wishes: List<Wish> = [
  Wish {},
  Wish { ticks: [("color", "Blue"), ("size", "M")] },
  Wish {
    ticks: [
      ("size", "XS"), ("color", "Red"), ("size", "3XL"), ("color", "Navy"), ("price", "$70 to $99"),
    ],
  },
  Wish {
    ticks: [("offer", "On sale"), ("maker", "Kinu"), ("maker", "Bruna")],
    body: [(:chest, 1040)],
  },
  Wish {
    ticks: [("kind", "Dresses"), ("kind", "Pants"), ("fabric", "Linen"), ("pattern", "Plain")],
    body: [(:chest, 900), (:waist, 740), (:hips, 1030)],
  },
]

test "every count and every card agrees with the model" {
  set_time_limit(120s)

  (wish, garments) = (each(wishes), catalog.make())
  tab = open_tab("/")
  for (measure, length) in wish.body { tab.type(measure.label, "{length / 10}") }
  for (_, label) in wish.ticks { tab.click(checkbox(label)) }

  for facet in facet_names {
    others = wish.ticks.filter(tick => tick.0 != facet)
    expected = tab.texts(css(".facet-{facet} .name"))
      .map(label => "{Wish { ..wish, ticks: others + [(facet, label)] }.found(garments).size}")
    expect not expected.is_empty() and tab.texts(css(".facet-{facet} .count")) == expected
  }

  found = wish.found(garments)
  show_all_cards(tab)
  expect total(tab) == "{found.size} garments"
  expect tab.texts(css(".garment h3")) == found.map(garment => garment.name)

  (captions, prices) =
    (tab.texts(css(".garment .variant")), tab.texts(css(".garment .price strong")))
  for i, garment in found {
    variants = wish.buyable(garment)
    shown = variants.first_where(it => captions[i].ends_with("· {it.color.label}, {it.size.label}"))
    expect shown is some(variant) and prices[i] == "${variant.price}"
    expect shown?.price == variants.map(it => it.price).min()
  }
}

test "clicking and typing at random never breaks the page" {
  set_time_limit(120s)

  open_tab(each("/", "/?item=306.teal.m")).run_random_steps(60)
}
