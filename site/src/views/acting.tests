// Helpers that take steps on the page. Those that read it back are in reading.tests.
import test_tabs { BrowserTab, open_tab }
import ../rules/bodies { Measure }

// Types the chest, the waist and the hips, or as many of them as are given.
pub fn fill_in(tab: BrowserTab, texts: [Str]) {
  for at, text in texts { tab.type(Measure.all[at].label, text) }
}

// With the starting choices, no bottoms are made in this shopper's size.
pub fn with_a_large_waist(at: Str = "/") -> BrowserTab {
  tab = open_tab(at)
  fill_in(tab, ["107", "102", "105"])
  tab
}

pub fn allow_everywhere(tab: BrowserTab, room: Str) {
  for measure in Measure.all { tab.type("Room at the {measure.name}", room) }
}

pub fn show_cards_up_to(tab: BrowserTab, name: Str) {
  while not tab.is_visible("Details of {name}") { tab.click("Show more") }
}

pub fn show_all_cards(tab: BrowserTab) {
  while tab.is_visible("Show more") { tab.click("Show more") }
}
