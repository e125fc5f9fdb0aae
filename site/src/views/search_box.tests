import test_tabs { BrowserTab, css, open_tab, role }
import ./acting { fill_in }
import ./reading { checkbox, total }

with test_tabs

// Types the phrase, and reads each suggestion followed by its number.
fn offers(tab: BrowserTab, phrase: Str) -> List<Text> {
  tab.type("Search", phrase)
  tab.texts(css(".suggestion > :is(.what, .muted)"))
}

test "a phrase ticks its values, and gives the count that it showed" {
  tab = open_tab("/?color=red&fabric=linen")
  tab.type("Search", "blue medium dress")
  promised = tab.texts(css(".suggestion .muted"))
  tab.press("enter")
  expect tab.texts(css(".tag")) == ["M", "Blue", "Dresses", "Linen"]
  expect promised == [total(tab)] and tab.value("Search") == ""
}

test "a name opens its garment" {
  tab = open_tab("/")
  tab.type("Search", each("noon taper", "noo taper"))
  tab.press("enter")
  expect tab.is_visible(role(:dialog, "Noon Tapered Pants"))
}

test "a t shirt is a tee, however it's spelled" {
  tab = open_tab("/")
  (phrase, offer) = each(
    ("white t shirt", "White · Tees"),
    ("White T-Shirts", "White · Tees"),
    ("white tshirt", "White · Tees"),
    ("t shirt white", "Tees · White"),
  )
  expect offers(tab, phrase) == [offer, "12 garments"]
  tab.press("enter")
  expect tab.texts(css(".tag")) == ["White", "Tees"] and total(tab) == "12 garments"
}

test "an everyday name is one value, though its words could be two" {
  tab = open_tab("/")
  expect offers(tab, "ash gray") == ["Gray", "82 garments"]
  expect offers(tab, "white tee shirt") == ["White · Tees", "12 garments"]
  expect offers(tab, "navy blue coat") == ["Navy · Coats", "9 garments"]
  expect offers(tab, "extra-large coat") == ["XL · Coats", "30 garments"]
}

test "the two values in an everyday name can still be asked for" {
  tab = open_tab("/")
  expect offers(tab, "alder & ash gray") == ["Alder & Ash · Gray", "18 garments"]
  expect offers(tab, "navy or blue coat") == ["Navy · Blue · Coats", "14 garments"]
}

test "a comma doesn't keep apart two words that name one value" {
  tab = open_tab("/")
  expect offers(tab, "navy, blue") == ["Navy", "81 garments"]
  expect offers(tab, "blue, navy") == ["Blue · Navy", "151 garments"]
}

test "a shirt dress is a dress, and a name too" {
  shown = offers(open_tab("/"), "shirt dress")
  expect shown[..2] == ["Dresses", "45 garments"]
  expect shown.size == 7 and shown[2..].all(title => title.contains(" Shirt Dress, "))
}

test "an article names no maker" {
  tab = open_tab("/")
  expect offers(tab, "a blue dress") == ["Blue · Dresses", "10 garments"]
  expect offers(tab, "the blue dress in a medium") == ["Blue · Dresses · M", "5 garments"]
}

test "a size in two words is one size" {
  tab = open_tab("/")
  expect offers(tab, "x large coat") == ["XL · Coats", "30 garments"]
  expect offers(tab, "xx-large coat") == ["2XL · Coats", "28 garments"]
  expect offers(tab, "coat x small") == ["Coats · XS", "21 garments"]
}

test "an unfinished word before the last offers nothing, and Enter ticks nothing" {
  tab = open_tab("/")
  expect offers(tab, each("bl dress", "2 xl")) == []
  tab.press("enter")
  expect tab.count(css(".tag")) == 0 and total(tab) == "360 garments"
}

test "whole words come before a last word that may be unfinished" {
  tab = open_tab("/")
  expect offers(tab, "blue dr") == ["Blue · Dresses", "10 garments"]
  expect offers(tab, "alder blue") == ["Alder & Ash · Blue", "17 garments"]
  expect offers(tab, "teal shirt") == ["Teal · Shirts", "11 garments"]
}

test "a phrase keeps the measurements and the other facets' ticks, and counts under them" {
  tab = open_tab("/")
  for label in ["Red", "Linen"] { tab.click(checkbox(label)) }
  fill_in(tab, ["95", "78", "101"])
  expect offers(tab, "white t shirt") == ["White · Tees", "3 garments"]
  tab.press("enter")
  expect tab.texts(css(".tag")) == ["White", "Tees", "Linen"] and total(tab) == "3 garments"
}

test "whichever suggestion is chosen, the page shows the number that was beside it" {
  tab = open_tab("/?size=xs.m&color=red&fabric=cotton.wool")
  tab.type("Waist", "78")
  for offer in ["Navy · L", "Navy · Longacre", "Navy · Linen"] {
    shown = offers(tab, "navy l")
    promised = shown[(shown.find(offer) else panic("it wasn't offered")) + 1]
    tab.click(css(".suggestion .what", text: offer))
    expect total(tab) == promised and promised != "0 garments"
    tab.back()
  }
}

test "the arrow keys reach every suggestion, though the last word could repeat earlier ones" {
  tab = open_tab("/")
  tab.type("Search", "xs xl x")
  for key in ["down", "down", "enter"] { tab.press(key) }
  expect tab.texts(css(".tag")) == ["XS", "XL", "3XL"]
}

const usual_message = "Type a color, a size, a category or a name."

test "the search says that the filters hide a name, and that can't be chosen" {
  tab = open_tab("/?color=black")
  message = "Your filters hide 1 garment with that name."
  expect offers(tab, "noon tapered pants") == [] and tab.is_visible(message)
  before = tab.screen()
  tab.press("enter")
  expect tab.screen() == before

  tab.click(css(".floating-panel", text: message))
  expect tab.address() == "/?color=black" and tab.value("Search") == "noon tapered pants"
}

test "the search counts every hidden garment with the name, but only when it has nothing to suggest" {
  tab = open_tab("/?color=black")
  expect offers(tab, "noon").map(title => "{title.cut(',').0}")
    == ["Noon Raglan", "Noon Button-Down"]
  expect not tab.screen().contains("Your filters hide") and not tab.is_visible(usual_message)

  tab.visit("/?color=gray")
  expect offers(tab, "noon") == []
    and tab.is_visible("Your filters hide 7 garments with that name.")
  expect offers(tab, "zzz") == [] and tab.is_visible(usual_message)
}

test "measurements hide a name as ticks do" {
  tab = open_tab("/")
  tab.type("Waist", "190")
  expect offers(tab, "cardigan") == []
  expect tab.is_visible("Your filters hide 15 garments with that name.")
}

test "the search's message goes with Escape or the focus, comes back at a click, and needs text" {
  tab = open_tab("/?color=gray")
  message = "Your filters hide 7 garments with that name."
  tab.type("Search", "noon")
  for key in ["escape", "tab"] {
    tab.press(key)
    expect not tab.is_visible(message)
    tab.click("Search")
    expect tab.is_visible(message)
  }

  expect offers(tab, "") == [] and not tab.is_visible(usual_message)
}
