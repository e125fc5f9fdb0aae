import test_tabs { css, open_tab, role }
import ./reading { is_painted }

with test_tabs

test "the grid has every variant's price, and marks those that meet the filters" {
  tab = open_tab("/?size=xs.xl&color=green.pink")
  tab.click("Details of Noon Tapered Pants")
  cells = tab.texts(css(".stock-grid td"))
  expect cells[..8] == ["Green", "$103", "Sold out", "$103", "Sold out", "–", "–", "–"]
  expect cells[8..16] == ["Teal", "$92", "Sold out", "$92", "$92", "$92", "$92", "–"]
  expect tab.texts(css("button.matching")) == ["$103", "$92", "$92"]

  tab.click("Teal, 2XL, $92, outside your filters")
  expect tab.texts(css(".summary :is(.price, p)")) == ["$92", "Teal, 2XL · Only 2 left"]
  expect is_painted(tab, "dialog", :teal)
}

test "the chart is the maker's own, with the shopper marked on it" {
  tab = open_tab("/")
  tab.click("Try an example")
  tab.click("Details of Heath Shirt Dress")
  expect tab.texts(css("mark")) == ["you: 95", "90–96", "you: 78", "74–80", "you: 101", "96–102"]
  tab.click("Blue, M, $125, outside your filters")
  expect tab.is_visible("Too tight at the chest, waist and hips")
}

test "closing the dialog in any way leaves the rack as it was" {
  tab = open_tab("/?color=green")
  tab.click("Show more")
  tab.click("Details of Noon Tapered Pants")
  tab.click("Green, XS, $103")
  match each(1, 2, 3) {
    1 => tab.click("Close")
    2 => tab.press("escape")
    else => tab.back()
  }

  expect not tab.is_visible(role(:dialog))
  expect tab.address() == "/?color=green" and tab.count(css(".garment")) == 48
}

test "opening a garment leaves the rack as it was, whatever the order of a link's facets" {
  tab = open_tab("/?color=green&size=xs.m")
  tab.click("Show more")
  tab.click("Show Noon Tapered Pants in XS")
  tab.click("Details of Noon Tapered Pants")
  tab.click("Close")
  expect tab.count(css(".garment")) == 48 and tab.is_checked("Show Noon Tapered Pants in XS")
}

test "a link opens its variant, says if it's sold out, and opens nothing if it isn't made" {
  tab = open_tab("/?item=306.green.l")
  expect tab.texts(css(".summary p")) == ["Green, L · Sold out"]
  tab.click("Close")
  expect tab.address() == "/"
  expect not open_tab("/?item=306.black.l").is_visible(role(:dialog))
}

test "a variant that has sold out has no heart" {
  (tab, heart) = (open_tab("/?item=306.green.l"), css("dialog [aria-label^=Favorite]"))
  expect tab.texts(css(".summary p")) == ["Green, L · Sold out"] and tab.count(heart) == 0
  tab.click("Green, M, $103")
  expect tab.count(heart) == 1
}

test "the chart has just the measurements that matter, in the shopper's unit" {
  tab = open_tab("/")
  tab.click("in")
  tab.click("Details of Noon Tapered Pants")
  cells = tab.texts(css(".size-chart td"))
  expect cells[..2] == ["Waist", "25.1–27.5"]
    and cells[8] == "Hips"
    and cells[15..] == ["49.6–53.5"]
  expect tab.is_visible("Plain corduroy, by Alder & Ash")
}

test "the note and the chart's mark go by millimeters, though the inches look the same" {
  tab = open_tab("/")
  tab.type("Chest", "92.1")
  tab.click("in")
  tab.visit("/?item=236.blue.s")
  expect tab.texts(css(".summary .fit")) == ["Too tight at the chest"]
  expect tab.texts(css(".size-chart th"))[2..4] == ["S", "M"]
  expect tab.texts(css(".size-chart td"))[2..4] == ["33.8–36.2", "36.2–38.5"]
  expect tab.texts(css("mark")) == ["you: 36.2", "36.2–38.5"]
}
