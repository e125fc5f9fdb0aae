import test_tabs { css, open_tab, role }
import ./reading { total }

with test_tabs

test "a phrase ticks its values, and gives the count that it showed" {
  tab = open_tab("/?color=red&fabric=linen")
  tab.type("Search", "blue medium dress")
  promised = tab.texts(css(".suggestion .muted"))
  tab.press("enter")
  expect tab.texts(css(".tag")) == ["M", "Blue", "Dresses", "Linen"]
  expect promised == [total(tab)] and tab.value("Search") == ""
}

test "a name opens its garment" {
  tab = open_tab("/")
  tab.type("Search", "noon taper")
  tab.press("enter")
  expect tab.is_visible(role(:dialog, "Noon Tapered Pants"))
}
