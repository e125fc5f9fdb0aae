import test_tabs { BrowserTab, css, open_tab, wait }
import ./reading { checkbox, first_card, is_painted, total }

with test_tabs

test "cards redraw in the color and the price that match" {
  tab = open_tab("/")
  tab.click(checkbox("Green"))
  expect first_card(tab) == "Noon Tapered Pants | $103 | Alder & Ash · Green, M | 13 in stock"
  expect is_painted(tab, ".garment:first-child", :green)
  expect tab.count(css(".garment:first-child .swatch")) == 1

  // Those pants come in L, but their green L has sold out.
  tab.click(checkbox("L"))
  expect first_card(tab) == "Heath Shirt Dress | $125 | Kinu · Green, L | 13 in stock"
  expect tab.texts(css(".variant")).count(text => text.ends_with("Green, L")) == 24
}

test "a choice on a card gives way to a tick" {
  tab = open_tab("/")
  tab.click("Show Noon Tapered Pants in pink")
  tab.click(checkbox("Teal"))
  expect first_card(tab) == "Noon Tapered Pants | $92 | Alder & Ash · Teal, M | 7 in stock"
}

test "ticks are in the address, so they outlast a reload and Back undoes them" {
  tab = open_tab("/")
  tab.click(checkbox("Blue"))
  tab.click(checkbox("M"))
  expect tab.address() == "/?size=m&color=blue"
  tab.reload()
  expect tab.is_checked(checkbox("M"))
  tab.back()
  expect tab.is_checked(checkbox("Blue")) and not tab.is_checked(checkbox("M"))
}

test "ticks come off one at a time, by facet, or all at once" {
  tab = open_tab("/?size=s.m.l&color=red.blue&fabric=wool")
  tab.click(checkbox("S"))
  tab.click("Remove L")
  expect tab.texts(css(".tag")) == ["M", "Red", "Blue", "Wool"]
  tab.click("Clear Color")
  expect tab.texts(css(".tag")) == ["M", "Wool"]
  tab.click("Untick all")
  expect total(tab) == "360 garments" and tab.address() == "/"
}

test "a value with no garments can't be ticked, but can be unticked" {
  expect open_tab("/?kind=tees").is_disabled("Wool, 0 garments")
  expect open_tab("/?kind=tees&fabric=wool").is_enabled("Wool, 0 garments")
}

test "a tick keeps the path that the page is served from" {
  tab = open_tab("/shop.html")
  tab.click(checkbox("Blue"))
  expect tab.address() == "/shop.html?color=blue"
  tab.click("Untick all")
  expect tab.address() == "/shop.html"
}

test "unticking a value whose count is zero keeps the keyboard's place" {
  width = each(1400, 390)
  tab = open_tab("/?size=xs")
  tab.resize(width, 900)
  tab.click("Try an example")
  expect total(tab) == "0 garments"
  if width == 390 { tab.click(css("button.opener")) }
  tab.press_in(checkbox("XS"), "space")
  wait(1s)
  expect total(tab) == "340 garments" and tab.count(css(".facets :focus")) == 1

  // Nor does Space scroll the panel.
  before = tab.bounding_box(checkbox("XS"))
  tab.press("space")
  wait(1s)
  expect tab.address() == "/" and tab.is_disabled("XS, 0 garments")
  expect tab.bounding_box(checkbox("XS")) == before
  tab.press("tab")
  expect tab.is_focused("S, 71 garments")
}

// The focus is in the panel, and Tab takes it to this control.
fn goes_on_to(tab: BrowserTab, next: Str) -> Bool {
  wait(1s)
  is_in_panel = tab.count(css(".facets :focus")) == 1
  tab.press("tab")
  is_in_panel and tab.is_focused(next)
}

test "in every facet, Tab goes on from a value that was unticked at zero" {
  tab = open_tab("/")

  // Nothing fits this waist, so only the ticked values and the buttons to clear them are enabled.
  tab.type("Waist", "190")
  ticks = [
    ("size=m", "M"), ("color=blue", "Blue"), ("kind=tees", "Tees"), ("price=under_40", "Under $40"),
    ("offer=sale", "On sale"), ("maker=kinu", "Kinu"), ("fabric=wool", "Wool"),
    ("pattern=plain", "Plain"),
  ]
  tab.visit("/?{ticks.map(tick => tick.0).join("&")}&pattern=floral")
  headings = tab.texts(css(".facets h2"))
  expect headings.size == ticks.size
  var lost = List<Text>()
  for at, (_, label) in ticks {
    tab.press_in(checkbox(label), "space")
    next = if headings.get(at + 1) is some(name) { "Clear {name}" } else { checkbox("Floral") }
    if not goes_on_to(tab, next) { lost.push(label) }
  }

  expect lost == []
}

test "so it does when another tab takes the count to zero" {
  (tab, other) = (open_tab("/"), open_tab("/"))
  tab.focus(checkbox("XS"))
  other.click("Try an example")
  expect tab.is_disabled("XS, 0 garments") and goes_on_to(tab, "S, 71 garments")
}

test "so it does when Back takes the count to zero" {
  tab = open_tab("/?kind=tees")
  tab.click("Untick all")
  tab.focus(checkbox("Wool"))
  tab.back()
  expect tab.is_disabled("Wool, 0 garments") and goes_on_to(tab, checkbox("Plain"))
}
