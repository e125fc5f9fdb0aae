// A double click counts as one press where it changes measurements, and as two on a tick or heart.
import test_tabs { BrowserTab, css, open_tab }
import ./acting { fill_in, with_a_large_waist }
import ./reading { checkbox, entries, offer, rooms, total }

with test_tabs

test "a double click on Forget them only forgets" {
  tab = open_tab("/")
  fill_in(tab, ["110", "100"])
  expect total(tab) == "262 garments"
  tab.double_click("Forget them")
  expect entries(tab) == ["", "", ""] and total(tab) == "360 garments" and tab.count("Undo") == 1
  tab.click("Undo")
  expect entries(tab) == ["110", "100", ""]
  tab.double_click("Forget them")
  tab.reload()
  expect entries(tab) == ["", "", ""]
  tab.click("Try an example")
  expect entries(tab) == ["95", "78", "101"] and total(tab) == "340 garments"
}

test "a double click on Try an example shows it, and leaves the rooms and the switch alone" {
  tab = open_tab("/")
  tab.type("Room at the hips", "12 cm")
  tab.click("Next size up too")
  tab.double_click("Try an example")
  expect entries(tab) == ["95", "78", "101"] and rooms(tab) == ["6 cm", "6 cm", "12 cm"]
  expect tab.is_checked("Next size up too")
  expect total(tab) == "348 garments" and not tab.is_visible("Undo")
}

test "a double click accepts only the offer that was showing" {
  tab = with_a_large_waist()
  tab.double_click(css(".more-room"))
  expect rooms(tab) == ["12 cm", "12 cm", "12 cm"] and offer(tab).starts_with("Allow 18 cm")
}

fn begin(typed: [Str], browser: Str) -> BrowserTab {
  tab = open_tab("/?kind=pants", browser: browser)
  tab.type("Room at the chest", "12 cm")
  fill_in(tab, typed)
  tab
}

fn outcome(tab: BrowserTab) -> List<Text> {
  entries(tab) + rooms(tab) + ["{tab.is_checked("Next size up too")}", total(tab)]
}

// Whatever can be pressed among the measurements or above the cards, including any that's added.
const controls = ":is(.entries, .nothing) :is(button, label:has([type=checkbox])), .rack > button"

test "a double click on a control leaves the measurements and choices that one click does" {
  set_time_limit(480s)

  // The second shopper is offered more room, and the third has typed inches.
  typed: List<Str> = each([], ["107", "102", "105"], ["52.25", "46"])
  labels = begin(typed, "first").texts(css(controls))
  expect labels.size >= 4
  differing = labels.filter(label => {
    (once, twice) = (begin(typed, "{label} once"), begin(typed, "{label} twice"))
    once.click(css(controls, text: label))
    twice.double_click(css(controls, text: label))
    outcome(twice) != outcome(once)
  })

  expect differing == []
}

test "a double click on a heart or a tick counts twice" {
  (tab, heart) = (open_tab("/"), "Favorite Noon Tapered Pants, Teal, M")
  tab.double_click(heart)
  expect not tab.is_visible(css(".tray"))
  tab.double_click(checkbox("Blue"))
  expect not tab.is_checked(checkbox("Blue")) and total(tab) == "360 garments"
  tab.click(heart)
  expect tab.is_visible(css(".tray"))
}
