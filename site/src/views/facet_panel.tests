import test_tabs { css, open_tab }
import ./reading { checkbox, total }

with test_tabs

test "ticks are in the address, so they outlast a reload and Back undoes them" {
  tab = open_tab("/")
  tab.click(checkbox("Blue"))
  tab.click(checkbox("M"))
  expect tab.address() == "/?size=m&color=blue"
  tab.reload()
  expect tab.is_checked(checkbox("M"))
  tab.back()
  expect tab.is_checked(checkbox("Blue")) and not tab.is_checked(checkbox("M"))
}

test "ticks come off one at a time, by facet, or all at once" {
  tab = open_tab("/?size=s.m.l&color=red.blue&fabric=wool")
  tab.click(checkbox("S"))
  tab.click("Remove L")
  expect tab.texts(css(".tag")) == ["M", "Red", "Blue", "Wool"]
  tab.click("Clear Color")
  expect tab.texts(css(".tag")) == ["M", "Wool"]
  tab.click("Untick all")
  expect total(tab) == "360 garments" and tab.address() == "/"
}

test "a value with no garments can't be ticked, but can be unticked" {
  expect open_tab("/?kind=tees").is_disabled("Wool, 0 garments")
  expect open_tab("/?kind=tees&fabric=wool").is_enabled("Wool, 0 garments")
}

test "a tick keeps the path that the page is served from" {
  tab = open_tab("/shop.html")
  tab.click(checkbox("Blue"))
  expect tab.address() == "/shop.html?color=blue"
  tab.click("Untick all")
  expect tab.address() == "/shop.html"
}
