// The tray floats over the page, and so does the rack's header on a phone.
import test_tabs { BrowserTab, css, open_tab }
import ./reading { checkbox }

with test_tabs

fn with_a_full_tray(width: Int, height: Int, at: Str = "/") -> BrowserTab {
  tab = open_tab(at)
  tab.resize(width, height)
  for card in 1..=10 {
    tab.press_in(css(".garment:nth-child({card}) .heart button"), "enter")
  }

  tab
}

fn overlaps(tab: BrowserTab, first: Str, second: Str) -> Bool {
  (a, b) = (tab.bounding_box(css(first)), tab.bounding_box(css(second)))
  a.x < b.x + b.width and b.x < a.x + a.width and a.y < b.y + b.height and b.y < a.y + a.height
}

test "the tray doesn't hide the last facet's counts" {
  tab = with_a_full_tray(1024, 768)
  tab.focus(checkbox("Floral"))
  expect not overlaps(tab, ".value:focus-within .count", ".tray")
}

test "on a phone, Shift+Tab doesn't put the focus behind the rack's header" {
  tab = open_tab("/")
  tab.resize(390, 800)
  tab.focus("Show more")
  for _ in 0..20 { tab.press("shift+tab") }
  expect not overlaps(tab, ".garment :focus", ".rack > header")
}

test "wherever the keyboard goes among the facets and the cards, the focus is clear of both" {
  set_time_limit(240s)

  (width, height, start) = each(
    (390, 700, css(".garment:nth-child(6) .picture")),
    (800, 600, css(".garment:nth-child(6) .picture")),
    (860, 700, checkbox("Bruna")),
  )
  tab = with_a_full_tray(width, height)
  tab.focus(start)

  // A picture is large enough to be seen when its edge is covered.
  control = ":is(.garment, .value) :focus:not(.picture)"
  for key in ["tab", "shift+tab"] {
    for _ in 0..20 {
      tab.press(key)
      if tab.count(css(control)) == 0 { continue }
      expect not overlaps(tab, control, ".tray") and not overlaps(tab, control, ".rack > header")
    }
  }
}

test "however a batch is asked for, its first card gets the focus, in view and clear of both" {
  set_time_limit(120s)

  (width, height) = each((390, 700), (800, 600), (1400, 900))

  // There are 90, so the third batch is the last.
  tab = with_a_full_tray(width, height, at: "/?color=blue&sort=dearest")
  for (first, key) in [(25, "enter"), (49, ""), (73, "space")] {
    if key == "" { tab.click("Show more") } else { tab.press_in("Show more", key) }
    focus = ".garment:nth-child({first}) :focus"
    expect tab.count(css(focus)) == 1
    box = tab.bounding_box(css(focus))
    expect 0.0 <= box.y and box.y + box.height <= F64(height)
    expect not overlaps(tab, focus, ".tray") and not overlaps(tab, focus, ".rack > header")
  }

  expect not tab.is_visible("Show more")
}
