// What a card shows: under the filters, after a choice on it, and when its garment has a favorite.
import test_tabs { BrowserTab, css, open_tab }
import ./reading { checkbox, first_card, is_painted, on_card, total }

with test_tabs

const pants = "Noon Tapered Pants"

// A card's color, size and price, and a ♥ if its heart is filled.
fn shows(tab: BrowserTab, name: Str = pants) -> Text {
  caption = on_card(tab, name, ".variant")[0].split_text(" · ").list()[1]
  heart = if on_card(tab, name, ".heart [aria-pressed=true]").is_empty() { "" } else { " ♥" }
  "{caption}, {on_card(tab, name, ".price strong")[0]}{heart}"
}

fn choose(tab: BrowserTab, choices: [Str]) {
  for choice in choices { tab.click("Show {pants} in {choice}") }
}

fn heart_green_pants(tab: BrowserTab) {
  tab.click("Show {pants} in green")
  tab.click("Favorite {pants}, Green, M")
}

fn with_green_pants() -> BrowserTab {
  tab = open_tab("/")
  heart_green_pants(tab)
  tab
}

test "a card redraws in the color and size that are chosen, with their price and stock" {
  tab = open_tab("/")
  expect first_card(tab) == "Noon Tapered Pants | $92 | Alder & Ash · Teal, M | 7 in stock"
  tab.click("Show {pants} in 2XL")
  expect first_card(tab) == "Noon Tapered Pants | $92 | Alder & Ash · Teal, 2XL | Only 2 left"

  // Green isn't made in 2XL, and its S and L have sold out.
  tab.click("Show {pants} in green")
  expect first_card(tab) == "Noon Tapered Pants | $103 | Alder & Ash · Green, M | 13 in stock"
  expect on_card(tab, pants, ".sizes label") == ["XS", "M"]
  expect tab.is_checked("Show {pants} in M")
  expect is_painted(tab, ".garment:first-child", :green)
}

test "a sale shows the old price beside the new one" {
  tab = open_tab("/?offer=sale&size=m")
  expect first_card(tab, parts: "h3, .price strong") == "Inlet V-Neck | $18"
  expect on_card(tab, "Inlet V-Neck", ".price s")[0].ends_with("$31")
}

test "cards redraw in the color and the price that match" {
  tab = open_tab("/")
  tab.click(checkbox("Green"))
  expect first_card(tab) == "Noon Tapered Pants | $103 | Alder & Ash · Green, M | 13 in stock"
  expect is_painted(tab, ".garment:first-child", :green)
  expect tab.count(css(".garment:first-child .swatch")) == 1

  // Those pants come in L, but their green L has sold out.
  tab.click(checkbox("L"))
  expect first_card(tab) == "Heath Shirt Dress | $125 | Kinu · Green, L | 13 in stock"
  expect tab.texts(css(".variant")).count(text => text.ends_with("Green, L")) == 24
}

test "a choice on a card gives way to a tick" {
  tab = open_tab("/")
  tab.click("Show {pants} in pink")
  tab.click(checkbox("Teal"))
  expect first_card(tab) == "Noon Tapered Pants | $92 | Alder & Ash · Teal, M | 7 in stock"
}

test "after a reload, a card starts on its favorite" {
  tab = with_green_pants()
  tab.reload()
  expect first_card(tab) == "Noon Tapered Pants | $103 | Alder & Ash · Green, M | 13 in stock"
  expect shows(tab) == "Green, M, $103 ♥" and is_painted(tab, ".garment:first-child", :green)
  expect tab.is_checked("Show {pants} in green") and tab.is_checked("Show {pants} in M")
  expect total(tab) == "360 garments" and tab.texts(css(".garment h3"))[1] == "Heath Shirt Dress"
  expect shows(tab, "Heath Shirt Dress") == "Blue, M, $125"
  tab.click("Details of {pants}")
  expect tab.texts(css(".summary p")) == ["Green, M · 13 in stock"]
}

test "the search offers the cheapest match, while the card and the tray keep the favorite" {
  tab = with_green_pants()
  tab.reload()
  expect shows(tab) == "Green, M, $103 ♥"
  tab.type("Search", "noon taper")
  expect tab.texts(css(".suggestion > :is(.what, .price)")) == ["{pants}, Teal, M", "$92"]
  tab.press("enter")
  expect tab.texts(css(".summary p")) == ["Teal, M · 7 in stock"]
  tab.click("Close")
  tab.click("Open {pants}, Green, M")
  expect tab.texts(css(".summary :is(.price, p)")) == ["$103", "Green, M · 13 in stock"]
  expect tab.address() == "/?item=306.green.m"
}

test "under a sort by price, a card starts on its cheapest" {
  tab = with_green_pants()
  tab.click(checkbox("Pants"))
  expect total(tab) == "30 garments" and tab.texts(css(".garment h3"))[0] == pants
  expect shows(tab) == "Green, M, $103 ♥"
  tab.type("Sort by", "Price, low to high")
  expect tab.texts(css(".garment h3"))[14] == pants and shows(tab) == "Teal, M, $92"
  tab.back()
  expect tab.texts(css(".garment h3"))[0] == pants and shows(tab) == "Green, M, $103 ♥"
}

test "a card takes its last favorite, and stays put when that heart is taken off" {
  tab = with_green_pants()
  for target in ["Show {pants} in pink", "Show {pants} in XL", "Favorite {pants}, Pink, XL"] {
    tab.click(target)
  }

  tab.reload()
  expect shows(tab) == "Pink, XL, $92 ♥" and on_card(tab, pants, ".stock") == ["Only 3 left"]
  tab.click("Favorite {pants}, Pink, XL")
  expect shows(tab) == "Pink, XL, $92" and tab.is_visible("Compare 1")
  tab.reload()
  expect shows(tab) == "Green, M, $103 ♥"
}

test "a choice on the card comes first, until the filters change" {
  tab = with_green_pants()
  tab.reload()
  tab.click("Show {pants} in teal")
  expect shows(tab) == "Teal, M, $92"
  tab.click("Show more")
  expect shows(tab) == "Teal, M, $92"
  tab.click(checkbox("Pants"))
  expect shows(tab) == "Green, M, $103 ♥"
}

test "a card follows the dialog's heart, a removal and its Undo" {
  (tab, skirt) = (open_tab("/"), "Clover Button Skirt")
  expect shows(tab, skirt) == "Pink, M, $71"
  for target in [
    "Details of {skirt}",
    "Red, L, $79",
    css("dialog [aria-label^=Favorite]"),
    "Close",
  ] {
    tab.click(target)
  }

  expect shows(tab, skirt) == "Red, L, $79 ♥" and on_card(tab, skirt, ".stock") == ["Only 3 left"]
  for target in ["Compare 1", "Remove {skirt}, Red, L", "Close"] { tab.click(target) }
  expect shows(tab, skirt) == "Pink, M, $71"
  tab.click("Undo")
  expect shows(tab, skirt) == "Red, L, $79 ♥"
}

test "a favorite in the next size up has its own note" {
  (tab, dress) = (open_tab("/"), "Heath Shirt Dress")
  tab.click("Try an example")
  tab.click("Next size up too")
  expect shows(tab, dress) == "Blue, L, $125"
  tab.click("Show {dress} in XL")
  tab.click("Favorite {dress}, Blue, XL")
  tab.reload()
  expect shows(tab, dress) == "Blue, XL, $125 ♥" and total(tab) == "347 garments"
  expect on_card(tab, dress, ".fit, .size-up")
    == ["Fits, with room at the chest, waist and hips", "One size up"]

  // Without the switch it's no longer their size.
  tab.click("Next size up too")
  expect shows(tab, dress) == "Blue, L, $125" and tab.is_visible("Compare 1")
}

test "a card follows another tab, unless something was chosen on it" {
  (first, second) = (open_tab("/"), open_tab("/"))
  heart_green_pants(first)
  expect shows(second) == "Green, M, $103 ♥"
  for target in ["Compare 1", "Empty the tray", "Close"] { second.click(target) }
  expect shows(second) == "Teal, M, $92" and shows(first) == "Green, M, $103"
}

test "a heart alone is a choice, which a later favorite doesn't move" {
  (first, second) = (open_tab("/"), open_tab("/"))
  first.click("Favorite {pants}, Teal, M")
  heart_green_pants(second)
  expect shows(first) == "Teal, M, $92 ♥" and first.is_visible("Compare 2")
}

test "a card never starts on a favorite that's outside the ticks or sold out" {
  tab = open_tab("/")

  // The green L has sold out.
  tab.store(:local, "favorites", `{"list":["306.green.m","306.pink.xl","306.green.l"]}`)
  expect shows(tab) == "Pink, XL, $92 ♥"
  tab.click(checkbox("M"))
  expect shows(tab) == "Green, M, $103 ♥"
  tab.visit("/?size=xs")
  expect shows(tab) == "Teal, XS, $92" and tab.is_visible("Compare 3")
}

test "a chosen size outlasts a color that lacks it, until another is chosen" {
  tab = open_tab("/")
  choose(tab, ["XL", "green"])
  expect shows(tab) == "Green, M, $103"
  choose(tab, ["teal"])
  expect shows(tab) == "Teal, XL, $92" and tab.is_checked("Show {pants} in XL")
  choose(tab, ["green", "pink"])
  expect shows(tab) == "Pink, XL, $92" and on_card(tab, pants, ".stock") == ["Only 3 left"]
  choose(tab, ["green", "XS", "teal"])
  expect shows(tab) == "Teal, XS, $92"
}

test "a heart replaces the chosen size with the one that's showing" {
  tab = open_tab("/")
  choose(tab, ["XL", "green"])
  tab.click("Favorite {pants}, Green, M")
  expect shows(tab) == "Green, M, $103 ♥" and tab.is_visible("Compare 1")
  choose(tab, ["teal"])
  expect shows(tab) == "Teal, M, $92"
}

test "clicking the size that stands in for the chosen one isn't a choice" {
  tab = open_tab("/")
  choose(tab, ["XL", "green", "M", "teal"])
  expect shows(tab) == "Teal, XL, $92"
}

test "clicking the color that's showing isn't a choice, so the card still follows the tray" {
  tab = open_tab("/")
  choose(tab, ["teal"])
  tab.click("Details of {pants}")
  for target in ["Green, M, $103", css("dialog [aria-label^=Favorite]"), "Close"] {
    tab.click(target)
  }

  expect shows(tab) == "Green, M, $103 ♥"
}
