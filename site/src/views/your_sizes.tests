import test_tabs { BrowserTab, css, open_blank_tab, open_tab, wait }
import ./acting { fill_in, with_a_large_waist }
import ./reading { your_sizes }

with test_tabs

test "measurements give each maker's own size, in the table and on the cards" {
  tab = open_tab("/")
  tab.type("Chest", "95")
  expect your_sizes(tab) == ["M M S L S L", "? ? ? ? ? ?", "M M S L S L"]
  expect tab.texts(css(".garment .fit"))[..2]
    == ["Add your waist or hips to check the fit", "Fits your chest"]
  expect tab.texts(css(".garment:nth-child(2) .sizes label")) == ["L"]
  expect tab.texts(css(".garment:nth-child(3) .sizes label")) == ["M"]

  tab.type("Hips", "125")
  expect your_sizes(tab)[1..] == ["2XL XL 3XL None XL 3XL", "None None None None None None"]
}

fn reason(tab: BrowserTab, place: Str) -> Text {
  tab.click("None in {place}")
  text = tab.texts(css(".why-none")).join("|")
  tab.press("escape")
  text
}

test "each None says why" {
  tab = with_a_large_waist()
  expect reason(tab, "Bottoms at Longacre") == "L would be loose by 7 cm at the hips"
  expect reason(tab, "Tops at Kinu") == "3XL is too tight at the waist"
  expect reason(tab, "Full length at Bruna")
    == "2XL would be loose by 13 cm at the chest and 25 cm at the hips"
  tab.type("Room at the hips", "12 cm")
  expect reason(tab, "Full length at Fjellby") == "2XL would be loose by 9 cm at the chest"
  tab.click("in")
  expect reason(tab, "Full length at Fjellby") == "2XL would be loose by 3.5 in at the chest"
}

test "the reason comes to a resting mouse, to the focus and to Enter, and Escape puts it away" {
  (tab, target) = (with_a_large_waist(), "None in Tops at Bruna")
  text = "2XL would be loose by 13 cm at the chest"
  expect not tab.is_visible(text)
  match each(1, 2, 3) {
    1 => tab.hover(target)
    2 => tab.press_in("None in Tops at Fjellby", "shift+tab")
    else => tab.press_in(target, "enter")
  }

  wait(1s)
  expect tab.is_visible(text)
  tab.press("escape")
  expect not tab.is_visible(text)
}

test "a tap gives the reason, which shows whole on a phone and on a wider screen" {
  tab = open_blank_tab()
  width = each(340, 390, 1100)
  tab.add_touch_screen()
  tab.resize(width, 800)
  tab.visit("/")
  fill_in(tab, ["107", "102", "105"])
  tab.tap("Next size up too")
  for maker in ["Alder & Ash", "Odile"] {
    tab.tap("None in Full length at {maker}")
    box = tab.bounding_box(css(".why-none"))
    expect 0.0 <= box.x and box.x + box.width <= F64(width)
    expect tab.has_text(css(".why-none"), "would be loose by")
      and not tab.overflows_horizontally(css(".why-none"))
    tab.tap(css("h1"))
    expect not tab.is_visible(css(".why-none"))
  }

  expect not tab.overflows_horizontally(css("html"))
}
