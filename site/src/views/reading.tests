// Helpers that read the page back, or name a part of it. Those that act on it are in acting.tests.
import test_tabs { BrowserTab, css }
import ../rules/bodies { Measure }
import ../rules/garments { Color }

// Reads the parts that a selector picks out of one garment's card.
pub fn on_card(tab: BrowserTab, name: Str, parts: Str) -> List<Text> {
  tab.texts(css(".garment:has([aria-label=\"Details of {name}\"]) :is({parts})"))
}

pub fn first_card(tab: BrowserTab, parts: Str = "h3, .price, .variant, .stock") -> Text {
  on_card(tab, tab.texts(css(".garment h3"))[0], parts).join(" | ")
}

// The browser reports a color as rgb(…), however it was written.
pub fn is_painted(tab: BrowserTab, selector: Str, color: Color) -> Bool {
  style = tab.attribute(css("{selector} .drawing"), "style") else return false
  channels = [1, 3, 5].filter_map(at => color.paint[at..at + 2].parse_digits(16)).map(n => "{n}")
  style.contains("rgb({channels.join(", ")})")
}

pub fn total(tab: BrowserTab) -> Text { tab.texts(css(".total")).join("") }

pub fn headline(tab: BrowserTab) -> List<Text> { tab.texts(css(".total, .near-misses strong")) }

pub fn offer(tab: BrowserTab) -> Text { tab.texts(css(".more-room")).join("|") }

// A checkbox's label ends in its count, so this finds it by how that begins.
pub fn checkbox(label: Str) -> Text { css("input[type=checkbox][aria-label^=\"{label},\"]") }

// Counts from 0, which is the oldest toast that's showing.
pub fn undo_button(at: Int) -> Text { css(".toast:nth-last-child({at + 1}) button", text: "Undo") }

// The makers are Alder & Ash, Bruna, Fjellby, Kinu, Longacre and Odile.
pub fn your_sizes(tab: BrowserTab) -> List<Text> {
  var rows = List<Text>()
  for row in tab.texts(css(".best")).chunks(6) { rows.push(row.join(" ")) }
  rows
}

pub fn entries(tab: BrowserTab) -> List<Text> { Measure.all.map(it => tab.value(it.label)) }

pub fn rooms(tab: BrowserTab) -> List<Text> { tab.texts(css(".fitting-room option:checked")) }
