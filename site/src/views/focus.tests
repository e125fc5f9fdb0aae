// Where the keyboard's focus goes, and that it isn't hidden by what floats over the page: the tray,
// and on a phone the rack's header.
import test_tabs { BrowserTab, css, open_tab, wait }
import ./acting { with_a_large_waist }
import ./reading { checkbox, total }

with test_tabs

fn with_a_full_tray(width: Int, height: Int, at: Str = "/") -> BrowserTab {
  tab = open_tab(at)
  tab.resize(width, height)
  for card in 1..=10 {
    tab.press_in(css(".garment:nth-child({card}) .heart button"), "enter")
  }

  tab
}

fn overlaps(tab: BrowserTab, first: Str, second: Str) -> Bool {
  (a, b) = (tab.bounding_box(css(first)), tab.bounding_box(css(second)))
  a.x < b.x + b.width and b.x < a.x + a.width and a.y < b.y + b.height and b.y < a.y + a.height
}

test "the tray doesn't hide the last facet's counts" {
  tab = with_a_full_tray(1024, 768)
  tab.focus(checkbox("Floral"))
  expect not overlaps(tab, ".value:focus-within .count", ".tray")
}

test "on a phone, Shift+Tab doesn't put the focus behind the rack's header" {
  tab = open_tab("/")
  tab.resize(390, 800)
  tab.focus("Show more")
  for _ in 0..20 { tab.press("shift+tab") }
  expect not overlaps(tab, ".garment :focus", ".rack > header")
}

test "among the facets and the cards, the focus is always clear of the tray and the header" {
  set_time_limit(240s)

  (width, height, start) = each(
    (390, 700, css(".garment:nth-child(6) .picture")),
    (800, 600, css(".garment:nth-child(6) .picture")),
    (860, 700, checkbox("Bruna")),
  )
  tab = with_a_full_tray(width, height)
  tab.focus(start)

  // A picture is large enough to be seen when its edge is covered.
  control = ":is(.garment, .value) :focus:not(.picture)"
  for key in ["tab", "shift+tab"] {
    for _ in 0..20 {
      tab.press(key)
      if tab.count(css(control)) == 0 { continue }
      expect not overlaps(tab, control, ".tray") and not overlaps(tab, control, ".rack > header")
    }
  }
}

test "Show more moves the focus to the first new card, and Tab goes on from there" {
  tab = open_tab("/?kind=dresses")
  expect total(tab) == "45 garments"
  tab.press_in("Show more", "enter")
  expect tab.is_focused(css(".garment:nth-child(25) .picture"))
  tab.press("tab")
  expect tab.is_focused(css(".garment:nth-child(25) .heart button"))
}

test "however a batch is asked for, its first card gets the focus, in view and uncovered" {
  set_time_limit(120s)

  (width, height) = each((390, 700), (800, 600), (1400, 900))

  // There are 90, so the third batch is the last.
  tab = with_a_full_tray(width, height, at: "/?color=blue&sort=dearest")
  for (first, key) in [(25, "enter"), (49, ""), (73, "space")] {
    if key == "" { tab.click("Show more") } else { tab.press_in("Show more", key) }
    focus = ".garment:nth-child({first}) :focus"
    expect tab.count(css(focus)) == 1
    box = tab.bounding_box(css(focus))
    expect 0.0 <= box.y and box.y + box.height <= F64(height)
    expect not overlaps(tab, focus, ".tray") and not overlaps(tab, focus, ".rack > header")
  }

  expect not tab.is_visible("Show more")
}

test "the focus stays on the offer while there is one, and then in the rack" {
  tab = with_a_large_waist(at: "/?kind=pants")
  tab.press_in(css(".more-room"), "enter")
  expect tab.is_focused("Allow 18 cm of room to see 13")
  tab.press("enter")
  expect tab.is_focused(css(".rack"))
}

test "the focus stays on the button as it goes from Try an example to Forget them and back" {
  tab = open_tab("/")
  tab.press_in("Try an example", "enter")
  expect tab.is_focused("Forget them")
  tab.press("enter")
  expect tab.is_focused("Try an example")
}

test "unticking a value whose count is zero keeps the keyboard's place" {
  width = each(1400, 390)
  tab = open_tab("/?size=xs")
  tab.resize(width, 900)
  tab.click("Try an example")
  expect total(tab) == "0 garments"
  if width == 390 { tab.click(css("button.opener")) }
  tab.press_in(checkbox("XS"), "space")
  wait(1s)
  expect total(tab) == "340 garments" and tab.count(css(".facets :focus")) == 1

  // Nor does Space scroll the panel.
  before = tab.bounding_box(checkbox("XS"))
  tab.press("space")
  wait(1s)
  expect tab.address() == "/" and tab.is_disabled("XS, 0 garments")
  expect tab.bounding_box(checkbox("XS")) == before
  tab.press("tab")
  expect tab.is_focused("S, 71 garments")
}

// The focus is in the panel, and Tab takes it to this control.
fn goes_on_to(tab: BrowserTab, next: Str) -> Bool {
  wait(1s)
  is_in_panel = tab.count(css(".facets :focus")) == 1
  tab.press("tab")
  is_in_panel and tab.is_focused(next)
}

test "in every facet, Tab goes on from a value that was unticked at zero" {
  tab = open_tab("/")

  // Nothing fits this waist, so only the ticked values and the buttons to clear them are enabled.
  tab.type("Waist", "190")
  ticks = [
    ("size=m", "M"), ("color=blue", "Blue"), ("kind=tees", "Tees"), ("price=under_40", "Under $40"),
    ("offer=sale", "On sale"), ("maker=kinu", "Kinu"), ("fabric=wool", "Wool"),
    ("pattern=plain", "Plain"),
  ]
  tab.visit("/?{ticks.map(tick => tick.0).join("&")}&pattern=floral")
  headings = tab.texts(css(".facets h2"))
  expect headings.size == ticks.size
  var lost = List<Text>()
  for at, (_, label) in ticks {
    tab.press_in(checkbox(label), "space")
    next = if headings.get(at + 1) is some(name) { "Clear {name}" } else { checkbox("Floral") }
    if not goes_on_to(tab, next) { lost.push(label) }
  }

  expect lost == []
}

test "Tab goes on from a value whose count another tab took to zero" {
  (tab, other) = (open_tab("/"), open_tab("/"))
  tab.focus(checkbox("XS"))
  other.click("Try an example")
  expect tab.is_disabled("XS, 0 garments") and goes_on_to(tab, "S, 71 garments")
}

test "Tab goes on from a value whose count Back took to zero" {
  tab = open_tab("/?kind=tees")
  tab.click("Untick all")
  tab.focus(checkbox("Wool"))
  tab.back()
  expect tab.is_disabled("Wool, 0 garments") and goes_on_to(tab, checkbox("Plain"))
}
