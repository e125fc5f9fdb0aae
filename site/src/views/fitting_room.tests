import test_tabs { css, open_tab }
import ./acting { fill_in }
import ./reading { checkbox, entries, total, undo_button, your_sizes }

with test_tabs

test "an entry that isn't a measurement is kept, explained and ignored" {
  tab = open_tab("/")
  tab.type("Waist", "130")
  expect total(tab) != "360 garments"
  tab.type("Waist", "13")
  expect tab.is_visible("Waist ignored. Enter 50 to 200 cm.")
  expect tab.value("Waist") == "13" and total(tab) == "360 garments"
  tab.click("Forget them")
  expect tab.value("Waist") == "" and tab.is_visible("They stay in this browser.")
}

test "switching units converts measurements, and doesn't wear them down" {
  tab = open_tab("/")
  tab.click("Try an example")
  expect total(tab) == "340 garments"
  tab.click("in")
  expect entries(tab) == ["37.4", "30.7", "39.7"] and total(tab) == "340 garments"
  tab.click("cm")
  expect entries(tab) == ["95", "78", "101"] and total(tab) == "340 garments"
}

test "switching units with nothing ignored leaves the rack's cards as they were" {
  tab = open_tab("/")
  tab.type("Chest", "95")
  for target in ["Show Noon Tapered Pants in green", "Show more"] { tab.click(target) }
  before = tab.texts(css(".garment .variant"))
  tab.click("in")
  expect before.size == 48 and tab.texts(css(".garment .variant")) == before
}

test "a measurement that the new unit doesn't accept is converted, though another is read again" {
  tab = open_tab("/")
  fill_in(tab, ["95", "31"])
  tab.click("in")
  expect entries(tab) == ["37.4", "31", ""] and total(tab) == "336 garments"
}

test "an entry that neither unit accepts stays ignored, and the rest are converted" {
  tab = open_tab("/")
  fill_in(tab, ["abc", "70"])
  tab.click("in")
  expect entries(tab) == ["abc", "27.5", ""] and tab.is_visible("Chest ignored. Enter 20 to 78 in.")
}

test "a lone entry that both units accept is converted" {
  tab = open_tab("/")
  tab.type("Chest", "52")
  tab.click("in")
  expect entries(tab) == ["20.4", "", ""]
}

test "inches that were typed before the switch are read as inches" {
  tab = open_tab("/")
  tab.type("Chest", "40")
  tab.click("in")
  expect tab.value("Chest") == "40" and your_sizes(tab)[0] == "L M M XL S XL"
}

test "inches that could pass for centimeters keep their numbers, if another entry couldn't" {
  tab = open_tab("/")
  fill_in(tab, ["52", "46", "54"])
  tab.click("in")
  expect entries(tab) == ["52", "46", "54"] and total(tab) == "71 garments"
}

test "centimeters that could pass for inches keep their numbers if another couldn't, and are saved" {
  tab = open_tab("/")
  tab.click("in")
  fill_in(tab, ["95", "78", "101"])
  tab.click("cm")
  expect entries(tab) == ["95", "78", "101"] and total(tab) == "340 garments"
  tab.reload()
  expect entries(tab) == ["95", "78", "101"] and total(tab) == "340 garments"
}

test "a number that the page converted is read again like one that was typed, with no Undo" {
  tab = open_tab("/")
  tab.type("Chest", "130")
  tab.click("in")
  expect tab.value("Chest") == "51.1"
  tab.type("Waist", "110")
  expect tab.is_visible("Waist ignored. Enter 20 to 78 in.")
  tab.click("cm")
  expect entries(tab) == ["51.1", "110", ""] and total(tab) == "50 garments"
  expect not tab.is_visible("Undo")
}

test "inches may have a fraction and an inch mark" {
  (waist, garments, in_centimeters) = each(
    ("36.5", 330, "92.8"),
    ("36 1/2", 330, "92.8"),
    ("36½", 330, "92.8"),
    ("36 ½”", 330, "92.8"),
    ("36 4/8 in", 330, "92.8"),
    (`36"`, 339, "91.5"),
  )
  tab = open_tab("/")
  tab.click("in")
  tab.type("Waist", waist)
  expect total(tab) == "{garments} garments" and tab.value("Waist") == waist
  tab.click("cm")
  expect total(tab) == "{garments} garments" and tab.value("Waist") == in_centimeters
}

test "an eighth of an inch is saved as a length, and comes back rounded down to a tenth" {
  tab = open_tab("/")
  tab.click("in")
  tab.type("Waist", "36 1/8")
  expect total(tab) == "339 garments"
  tab.reload()
  expect tab.value("Waist") == "36.1" and total(tab) == "339 garments"
  tab.click("cm")
  expect tab.value("Waist") == "91.8"
}

test "a fraction that isn't on a tape, or isn't a body's, is ignored" {
  tab = open_tab("/")
  tab.click("in")
  for waist in ["36 1/0", "36 3/2", "36 1/3", "36.5 1/2", "36 1/", "19 1/2"] {
    tab.type("Waist", waist)
    expect total(tab) == "360 garments" and tab.is_visible("Waist ignored. Enter 20 to 78 in.")
  }
}

test "inch marks are ignored in centimeters, until a change of unit reads them" {
  tab = open_tab("/")
  fill_in(tab, [`52"`, "46", "54\u{2033}"])
  expect total(tab) == "360 garments"
  expect tab.is_visible("Chest, waist and hips ignored. Enter 50 to 200 cm.")
  tab.click("in")
  expect entries(tab) == [`52"`, "46", "54\u{2033}"] and total(tab) == "71 garments"
  tab.type("Chest", "big")
  tab.type("Hips", "9")
  expect tab.is_visible("Chest and hips ignored. Enter 20 to 78 in.")
}

test "the advice names just the entries that are ignored, in the fields' order" {
  tab = open_tab("/")
  for (texts, names) in [
    (["95", "78", "x"], "Hips"),
    (["95", "x", "x"], "Waist and hips"),
    (["x", "x", "x"], "Chest, waist and hips"),
    (["x", "", "x"], "Chest and hips"),
    (["x", "x", "101"], "Chest and waist"),
    (["", "x", "101"], "Waist"),
    (["x", "78", ""], "Chest"),
  ] {
    fill_in(tab, texts)
    expect tab.texts(css("#measuring-advice")) == ["{names} ignored. Enter 50 to 200 cm."]
  }
}

test "measurements outlast a reload and follow another tab, but aren't in the address" {
  tab = open_tab("/")
  tab.type("Hips", "101.5")
  other = open_tab("/")
  expect other.value("Hips") == "101.5" and tab.address() == "/"
  other.type("Hips", "99")
  expect tab.value("Hips") == "99"
  tab.reload()
  expect tab.value("Hips") == "99"
}

test "no later step puts the measurements in the address" {
  tab = open_tab("/")
  tab.click("Try an example")
  tab.click(checkbox("Teal"))
  tab.click("Details of Noon Tapered Pants")
  expect tab.address() == "/?color=teal&item=306.teal.m"
  tab.click("Close")
  tab.click("Favorite Noon Tapered Pants, Teal, M")
  tab.type("Sort by", "Price, low to high")
  tab.click("Compare 1")
  expect tab.address() == "/?color=teal&sort=cheapest&view=compare"
}

test "measurements still work when they can't be saved" {
  tab = open_tab("/")
  tab.set_storage_full(true)
  tab.type("Chest", "95")
  tab.type("Hips", "125")
  expect your_sizes(tab)[..2] == ["M M S L S L", "2XL XL 3XL None XL 3XL"]
}

test "Undo saves the forgotten measurements over any typed since, and keeps the new unit" {
  tab = open_tab("/")
  for target in ["Try an example", "Forget them"] { tab.click(target) }
  expect entries(tab) == ["", "", ""] and total(tab) == "360 garments"
  tab.click("in")
  tab.type("Waist", "40")
  tab.click("Undo")
  expect entries(tab) == ["37.4", "30.7", "39.7"] and total(tab) == "340 garments"
  tab.reload()
  expect entries(tab) == ["37.4", "30.7", "39.7"] and total(tab) == "340 garments"
}

test "Undo brings back no ignored entry, and empties the fields that had no measurement" {
  tab = open_tab("/")
  fill_in(tab, ["95", "abc"])
  tab.click("Forget them")
  tab.type("Hips", each("101", "xyz"))
  tab.click("Undo")
  expect entries(tab) == ["95", "", ""] and tab.is_visible("They stay in this browser.")
}

test "forgetting only ignored entries offers no Undo" {
  tab = open_tab("/")
  tab.type("Chest", "abc")
  tab.click("Forget them")
  expect entries(tab) == ["", "", ""] and not tab.is_visible("Undo")
}

test "each Undo brings back what its own press forgot" {
  tab = open_tab("/")
  for chest in ["95", "100", "abc"] {
    tab.type("Chest", chest)
    tab.click("Forget them")
  }

  (toast, restored) = each((0, "95"), (1, "100"))
  tab.click(undo_button(toast))
  expect tab.value("Chest") == restored
}

test "forgetting is saved at once, and doesn't wait for the Undo to go" {
  tab = open_tab("/")
  for target in ["Try an example", "Forget them"] { tab.click(target) }
  other = open_tab("/")
  expect entries(other) == ["", "", ""]
  other.type("Waist", "70")
  tab.click("Undo")
  expect entries(other) == ["95", "78", "101"]
}
