// Helpers that read the page back, for the page tests.
import test_tabs { BrowserTab, css }
import ../rules/garments { Color }

pub fn first_card(tab: BrowserTab) -> Text {
  tab.texts(css(".garment:first-child :is(h3, .price, .variant, .stock)")).join(" | ")
}

// The browser reports a color as rgb(…), however it was written.
pub fn is_painted(tab: BrowserTab, selector: Str, color: Color) -> Bool {
  style = tab.attribute(css("{selector} .drawing"), "style") else return false
  channels = [1, 3, 5].filter_map(at => color.paint[at..at + 2].parse_digits(16)).map(n => "{n}")
  style.contains("rgb({channels.join(", ")})")
}

pub fn total(tab: BrowserTab) -> Text { tab.texts(css(".total")).join("") }

// A checkbox's label ends in its count, so this finds it by how that begins.
pub fn checkbox(label: Str) -> Text { css("input[type=checkbox][aria-label^=\"{label},\"]") }

// Counts from 0, which is the oldest toast that's showing.
pub fn undo_button(at: Int) -> Text { css(".toast:nth-last-child({at + 1}) button", text: "Undo") }

// The makers are Alder & Ash, Bruna, Fjellby, Kinu, Longacre and Odile.
pub fn your_sizes(tab: BrowserTab) -> List<Text> {
  var rows = List<Text>()
  for row in tab.texts(css(".best")).chunks(6) { rows.push(row.join(" ")) }
  rows
}

const labels: List<Text> = ["Chest", "Waist", "Hips"]

pub fn fill_in(tab: BrowserTab, texts: [Str]) {
  for at, text in texts { tab.type(labels[at], text) }
}

pub fn entries(tab: BrowserTab) -> List<Text> { labels.map(label => tab.value(label)) }

pub fn rooms(tab: BrowserTab) -> List<Text> { tab.texts(css(".fitting-room option:checked")) }
