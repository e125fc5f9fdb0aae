// Presses hearts, Remove, "Empty the tray" and Undo at random, on the page and in a model.
import random { Rng }
import test_tabs { BrowserTab, css, open_tab }
import ../views/reading { undo_button }

with test_tabs

// The rack's first four cards.
const titles: List<Text> = [
  "Noon Tapered Pants, Teal, M",
  "Heath Shirt Dress, Blue, M",
  "Birch Shirt Dress, Blue, M",
  "Clover Button Skirt, Pink, M",
]

// `hearted` has each favorite that there's been, in the order that they were last added by a heart.
// `undos` has what each toast would bring back.
data Model { hearted: List<Text> = [], present: List<Text> = [], undos: List<List<Text>> = [] }

fn Model.press_heart(edit self, tab: BrowserTab, title: Text) {
  tab.click("Favorite {title}")
  if @present.has(title) {
    @present.retain(it => it != title)
  } else {
    @present.push(title)
    @hearted = @hearted.filter(it => it != title) + [title]
  }
}

fn Model.remove(edit self, tab: BrowserTab, button: Str, removed: List<Text>) {
  for target in [css(".tray .primary"), button, "Close"] { tab.click(target) }
  @present.retain(it => not removed.has(it))
  @undos.push(removed)
}

fn Model.undo(edit self, tab: BrowserTab, at: Int) {
  tab.click(undo_button(at))
  @present += @undos.remove(at)
}

fn Model.step(edit self, tab: BrowserTab, edit rng: Rng) {
  title = titles[rng.below(titles.size)]
  match rng.below(10) {
    0 if not @present.is_empty() => @remove(tab, "Empty the tray", copy @present)
    1..=4 if @present.has(title) => @remove(tab, "Remove {title}", [title])
    1..=7 if not @undos.is_empty() => @undo(tab, rng.below(@undos.size))
    else => @press_heart(tab, title)
  }
}

fn tray(tab: BrowserTab) -> List<Text> {
  List.filled_by(
    tab.count(css(".tray li")),
    at => "{tab.name_of(css(".tray li:nth-child({at + 1}) button")).trim_prefix("Open ")}",
  )
}

test "the tray is in the order that its favorites were added, whatever is removed and undone" {
  set_time_limit(120s)

  var rng = random.new(u64(each(0..4))), model = Model {}
  tab = open_tab("/")

  // In a smaller window, the toasts would cover the buttons.
  tab.resize(1900, 1000)
  for title in titles { model.press_heart(tab, title) }
  for _ in 0..25 {
    model.step(tab, edit rng)
    expect tray(tab) == model.hearted.filter(title => model.present.has(title))
  }
}
