import test_tabs { BrowserTab, css, open_tab }
import ./reading { checkbox, is_painted, undo_button }

with test_tabs

fn with_three_favorites() -> BrowserTab {
  tab = open_tab("/")
  tab.click("Favorite Birch Shirt Dress, Blue, M")
  tab.click("Favorite Noon Tapered Pants, Teal, M")
  tab.click("Details of Noon Tapered Pants")
  tab.click("Green, XS, $103")
  tab.click(css("dialog [aria-label^=Favorite]"))
  tab.click("Close")
  tab
}

fn row(tab: BrowserTab, aspect: Str) -> List<Text> { tab.texts(css(".about-{aspect}")) }

test "favorites are compared as they were saved, whatever is ticked since" {
  tab = with_three_favorites()
  tab.click(checkbox("Teal"))
  tab.type("Waist", "78")
  tab.reload()
  tab.click("Compare 3")
  expect tab.is_visible("3 favorites, $313 in all")
  expect row(tab, "variant") == ["Blue, M", "Teal, M", "Green, XS"]
  expect row(tab, "price > *") == ["$118", "$92", "Lowest", "$103"]
  expect row(tab, "stock") == ["7 in stock", "7 in stock", "8 in stock"]
  expect row(tab, "fit") == ["Fits your waist", "Fits your waist", "Too tight at the waist"]
  expect row(tab, "maker") == ["Alder & Ash", "Alder & Ash", "Alder & Ash"]
  expect row(tab, "cloth") == ["Plain linen", "Plain corduroy", "Plain corduroy"]
  expect tab.is_visible("Other colors in this size")
  expect row(tab, "other_colors") == ["Brown, Pink", "Green, Pink", "Teal, Pink"]
  expect row(tab, "filters") == ["Outside them", "Meets them", "Outside them"]
}

test "a lone favorite has its own total, and says when no other color comes in its size" {
  (tab, pants) = (open_tab("/"), "Noon Tapered Pants")
  for choice in ["pink", "3XL"] { tab.click("Show {pants} in {choice}") }
  tab.click("Favorite {pants}, Pink, 3XL")
  tab.click("Compare 1")
  expect tab.is_visible("1 favorite, $92 in all") and row(tab, "other_colors") == ["No other color"]
}

test "a favorite is drawn in its own color, and a second press takes it out" {
  tab = open_tab("/")
  tab.click("Favorite Noon Tapered Pants, Teal, M")
  expect is_painted(tab, ".tray", :teal)
  tab.click("Compare 1")
  expect is_painted(tab, "dialog", :teal) and row(tab, "price > *") == ["$92"]
  tab.back()
  tab.click("Favorite Noon Tapered Pants, Teal, M")
  expect not tab.is_visible(css(".tray"))
}

test "a removal can be undone, and so can emptying the tray" {
  tab = with_three_favorites()
  tab.click("Compare 3")
  tab.click("Remove Noon Tapered Pants, Teal, M")
  expect row(tab, "price > *") == ["$118", "$103", "Lowest"]
  tab.click("Undo")
  tab.click("Empty the tray")
  expect tab.is_visible("Press the heart on a garment, and it will be here to compare.")
  tab.click("Undo")
  expect row(tab, "variant") == ["Blue, M", "Teal, M", "Green, XS"]
}

test "two neighbors come back in their order, whichever is undone first" {
  tab = with_three_favorites()
  tab.click("Compare 3")
  tab.click("Remove Birch Shirt Dress, Blue, M")
  tab.click("Remove Noon Tapered Pants, Teal, M")
  tab.click(undo_button(each(0, 1)))
  tab.click(undo_button(0))
  expect row(tab, "variant") == ["Blue, M", "Teal, M", "Green, XS"]
}

test "two tabs share the tray, and an undo in one keeps what the other added" {
  (first, second) = (with_three_favorites(), open_tab("/"))
  first.click("Compare 3")
  first.click("Empty the tray")
  second.click("Favorite Heath Shirt Dress, Blue, M")
  second.click("Favorite Noon Tapered Pants, Teal, M")
  first.click("Undo")
  expect first.is_visible("4 favorites, $438 in all") and second.is_visible("Compare 4")
}

test "saved favorites that are repeated or mean nothing are left out" {
  tab = open_tab("/")
  tab.store(:local, "favorites", `{"list":["306.teal.m","junk","999.red.m","306.teal.m"]}`)
  expect tab.is_visible("Compare 1")
}
