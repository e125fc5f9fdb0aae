// The rooms and "Next size up too", which reach every part of the page.
import test_tabs { BrowserTab, css, open_tab }
import ./acting { allow_everywhere, fill_in, show_all_cards, show_cards_up_to, with_a_large_waist }
import ./reading { checkbox, entries, headline, offer, on_card, rooms, total, your_sizes }

with test_tabs

const starting_rooms: List<Text> = ["6 cm", "6 cm", "6 cm"]

test "more room at the hips finds bottoms for a large waist" {
  tab = with_a_large_waist()
  expect total(tab) == "75 garments" and rooms(tab) == starting_rooms
  expect your_sizes(tab)[1] == "None None None None None None"
  expect offer(tab) == "Allow 12 cm of room to see 161"
  tab.type("Room at the hips", "12 cm")
  expect total(tab) == "126 garments" and rooms(tab) == ["6 cm", "6 cm", "12 cm"]
  expect your_sizes(tab)[1] == "None None 2XL None L None" and tab.address() == "/"
  expect offer(tab) == "Allow 12 cm of room to see 161"
}

test "a loose size says by how much, until it's beyond the room" {
  tab = with_a_large_waist()
  allow_everywhere(tab, "18 cm")
  tab.click(checkbox("Dresses"))
  expect total(tab) == "28 garments"
  show_cards_up_to(tab, "Vale Sundress")
  expect on_card(tab, "Vale Sundress", ".price strong, .variant, .fit")
    == ["$125", "Fjellby · Yellow, 2XL", "Loose by 9 cm at the chest and 11 cm at the hips"]

  tab.click("in")
  expect rooms(tab) == ["7 in", "7 in", "7 in"] and total(tab) == "28 garments"
  note = "Loose by 3.5 in at the chest and 4.3 in at the hips"
  expect on_card(tab, "Vale Sundress", ".fit-loose") == [note]
  tab.click("Details of Vale Sundress")
  expect tab.texts(css(".summary .fit-loose")) == [note] and tab.is_visible("Yellow, 2XL, $125")
  tab.click("Close")

  tab.click("Favorite Vale Sundress, Yellow, 2XL")
  tab.click("Compare 1")
  expect tab.texts(css(".about-fit, .about-filters")) == [note, "Meets them"]
  tab.click("Close")
  tab.type("Room at the chest", "2.3 in")
  tab.click("Compare 1")
  expect tab.texts(css(".about-fit, .about-filters")) == ["Too loose at the chest", "Outside them"]
}

test "a room ends at the very millimeter" {
  tab = open_tab("/?kind=pants&maker=longacre")
  fill_in(tab, ["", "102", "100"])
  tab.type("Room at the hips", "12 cm")
  expect tab.texts(css(".garment .fit"))
    == ["Loose by 12 cm at the hips", "Loose by 12 cm at the hips"]
  expect offer(tab) == ""
  tab.type("Hips", "99.9")
  expect total(tab) == "0 garments" and offer(tab) == "Allow 18 cm of room to see 2"
}

test "rooms are saved and forgotten with the measurements, and Undo brings them back" {
  tab = with_a_large_waist()
  tab.type("Room at the hips", "12 cm")
  tab.reload()
  expect total(tab) == "126 garments"
  tab.click("Forget them")
  expect total(tab) == "360 garments" and rooms(tab) == starting_rooms
  tab.type("Room at the chest", "18 cm")
  tab.click("Undo")
  expect total(tab) == "126 garments" and rooms(tab) == ["6 cm", "6 cm", "12 cm"]
  tab.reload()
  expect total(tab) == "126 garments" and rooms(tab) == ["6 cm", "6 cm", "12 cm"]
}

test "a room that's forgotten with only an ignored entry still gets an Undo" {
  tab = open_tab("/")
  tab.type("Chest", "abc")
  tab.type("Room at the waist", "18 cm")
  tab.click("Forget them")
  expect rooms(tab) == starting_rooms
  tab.click("Undo")
  expect rooms(tab) == ["6 cm", "18 cm", "6 cm"] and entries(tab) == ["", "", ""]
}

test "measurements that were saved before there were any choices load with the starting ones" {
  tab = open_tab("/")
  old_text = `{"body":{"chest":950,"waist":780,"hips":1010},"unit":"centimeters"}`
  tab.store(:local, "measurements", old_text)
  tab.reload()
  expect entries(tab) == ["95", "78", "101"] and total(tab) == "340 garments"
  expect rooms(tab) == starting_rooms and not tab.is_checked("Next size up too")
}

test "the example, a change of unit and an edit leave the choices alone" {
  tab = open_tab("/")
  tab.type("Room at the waist", "12 cm")
  for target in ["Next size up too", "Try an example", "in", "cm"] { tab.click(target) }
  for text in ["", "abc", "80"] { tab.type("Waist", text) }
  expect rooms(tab) == ["6 cm", "12 cm", "6 cm"] and tab.is_checked("Next size up too")
}

test "two tabs share the choices, and neither undoes the other's" {
  (first, second) = (with_a_large_waist(), open_tab("/"))
  first.type("Room at the hips", "12 cm")
  expect total(second) == "126 garments"
  second.type("Room at the chest", "18 cm")
  first.click("in")
  expect rooms(first) == ["7 in", "2.3 in", "4.7 in"] and rooms(second) == rooms(first)
}

test "the example gains nothing from more room, but does from the next size up" {
  tab = open_tab("/")
  tab.click("Try an example")
  expect total(tab) == "340 garments" and offer(tab) == ""
  allow_everywhere(tab, "18 cm")
  expect total(tab) == "340 garments"
  allow_everywhere(tab, "6 cm")
  tab.click("Next size up too")
  expect headline(tab) == ["347 garments", "7 near misses left out."] and tab.address() == "/"
  expect tab.texts(css(".facet-size .count"))[1..5] == ["71", "167", "186", "121"]
  expect tab.texts(css(".best"))[1..3] == ["M", "S, M"]

  parts = ".size-up, .price strong, .variant, .fit"
  show_cards_up_to(tab, "Inlet V-Neck")
  expect on_card(tab, "Inlet V-Neck", parts)
    == ["$18", "Fjellby · Teal, M", "Fits, with room at the chest and waist", "One size up"]
  show_cards_up_to(tab, "Bayou Button-Down")
  expect on_card(tab, "Bayou Button-Down", ".size-up, .price strong, .sizes :has(:checked)")
    == ["$69", "S"]
  tab.click("Show Bayou Button-Down in M")
  expect on_card(tab, "Bayou Button-Down", ".size-up, .price strong") == ["$69", "One size up"]
}

test "the next size up counts in the results, the near misses and the search" {
  tab = open_tab("/?color=blue")
  tab.click("Try an example")
  expect total(tab) == "52 garments"
  tab.click("Next size up too")
  expect headline(tab) == ["64 garments", "23 near misses left out."]
  expect offer(tab) == "Allow 12 cm of room to see 72"
  show_cards_up_to(tab, "Cove Overalls")
  expect on_card(tab, "Cove Overalls", ".size-up, .sizes label") == ["L", "One size up"]
  tab.type("Search", "blue")
  expect tab.texts(css(".suggestion > *")) == ["Blue", "64 garments"]
  tab.type("Search", "cove overalls")
  expect tab.texts(css(".suggestion .what")) == ["Cove Overalls, Blue, L"]
}

test "the switch is saved and forgotten with the measurements, and Undo brings it back" {
  tab = open_tab("/")
  for target in ["Try an example", "Next size up too", "Forget them"] { tab.click(target) }
  expect not tab.is_checked("Next size up too")
  tab.click("Undo")
  tab.reload()
  expect tab.is_checked("Next size up too") and total(tab) == "347 garments"
}

test "changing a room or the switch starts the rack afresh" {
  tab = open_tab("/")
  for target in ["Show Noon Tapered Pants in green", "Show more"] { tab.click(target) }
  if each(true, false) {
    tab.click("Next size up too")
  } else {
    tab.type("Room at the hips", "12 cm")
  }

  expect tab.count(css(".garment")) == 24 and tab.is_checked("Show Noon Tapered Pants in teal")
}

fn whole_rack(tab: BrowserTab) -> List<Text> {
  show_all_cards(tab)
  tab.texts(css(".garment"))
}

test "with no measurements, the choices change no card" {
  set_time_limit(240s)

  tab = open_tab("/")
  before = whole_rack(tab)
  allow_everywhere(tab, "18 cm")
  tab.click("Next size up too")
  expect before.size == 360 and whole_rack(tab) == before and not tab.is_visible("One size up")
  expect offer(tab) == ""
}
