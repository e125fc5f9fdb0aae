import test_tabs { BrowserTab, css, open_tab }
import ../rules/catalog
import ../rules/showing { Order }
import ./acting { allow_everywhere, with_a_large_waist }
import ./reading { checkbox, first_card, headline, offer, rooms, total }

with test_tabs

test "the cards come 24 at a time" {
  tab = open_tab("/")
  expect total(tab) == "360 garments"
  expect tab.count(css(".garment .drawing")) == 24
  tab.click("Show more")
  expect tab.count(css(".garment .drawing")) == 48 and tab.is_visible("Showing 48 of 360")
}

test "sorting puts the prices on the cards in order" {
  tab = open_tab("/")
  tab.type("Sort by", "Price, low to high")
  rising = tab.texts(css(".price strong")).filter_map(text => text[1..].to_int())
  expect rising.size == 24 and rising == rising.sorted()
  tab.type("Sort by", "Price, high to low")
  falling = tab.texts(css(".price strong")).filter_map(text => text[1..].to_int())
  expect falling == falling.sorted().reversed() and falling[23] > rising[23]
}

test "near misses are counted, and never shown" {
  misses = catalog.make().count(garment => {
    blues = garment.variants.filter(it => it.color == :blue)
    is_listed = not blues.is_empty() and garment.variants.any(it => it.size == :m)
    is_listed and not blues.any(it => it.size == :m and it.stock > 0)
  })

  tab = open_tab("/?color=blue&size=m")
  expect tab.is_visible("{misses} near misses left out.")
  expect tab.texts(css(".variant")).all(text => text.ends_with("Blue, M"))
}

test "near misses go by your size, even with nothing ticked" {
  tab = open_tab("/")
  expect headline(tab) == ["360 garments"]
  tab.click("Try an example")
  expect headline(tab) == ["340 garments", "11 near misses left out."]
  tab.click(checkbox("Blue"))
  expect headline(tab) == ["52 garments", "35 near misses left out."]
  tab.click(checkbox("M"))
  expect headline(tab) == ["20 garments", "67 near misses left out."]
}

test "there are no near misses when nothing is made in your size" {
  tab = open_tab("/?color=blue&size=m")
  expect headline(tab) == ["48 garments", "41 near misses left out."]
  tab.type("Waist", "190")
  expect headline(tab) == ["0 garments"]
}

test "an empty rack offers a way out, which gives what it promised" {
  tab = open_tab("/?kind=tees&fabric=wool")
  expect total(tab) == "0 garments"
  tab.click("Clear Fabric to see 45")
  expect total(tab) == "45 garments"
}

test "on a phone, an empty rack shows how many ticks there are, and says what to try" {
  tab = open_tab("/?kind=tees&fabric=wool")
  tab.resize(390, 780)
  expect tab.texts(css(".opener .badge")) == ["2"]
  expect tab.texts(css(".nothing :is(p, button)"))
    == ["Try ticking less.", "Clear Category to see 52", "Clear Fabric to see 45"]
  tab.type("Waist", "78")
  expect tab.texts(css(".nothing p")) == ["Your measurements count as a filter too."]
  expect tab.texts(css(".nothing button"))
    == ["Clear Category to see 50", "Clear Fabric to see 42", "Check my measurements"]
}

test "a rack that measurements have emptied points back to them" {
  tab = open_tab("/")
  tab.type("Waist", "190")
  tab.click("Check my measurements")
  expect tab.is_focused("Chest")
}

test "an empty rack offers more room, and each offer gives what it promised" {
  tab = with_a_large_waist(at: "/?kind=pants")
  expect total(tab) == "0 garments" and offer(tab) == "Allow 12 cm of room to see 8"
  expect rooms(tab) == ["6 cm", "6 cm", "6 cm"]
  tab.click("Allow 12 cm of room to see 8")
  expect total(tab) == "8 garments" and rooms(tab) == ["12 cm", "12 cm", "12 cm"]
  expect tab.texts(css(".facet-size .count")) == ["0", "0", "0", "2", "0", "6", "0"]
  expect first_card(tab, parts: "h3, .variant, .fit")
    == "Dune Wide Pants | Fjellby · Pink, 2XL | Loose by 11 cm at the hips"
  tab.click("Allow 18 cm of room to see 13")
  expect headline(tab) == ["13 garments", "1 near miss left out."] and offer(tab) == ""
  expect tab.address() == "/?kind=pants"
}

test "an offer is in the chosen unit, lowers no room and is saved" {
  tab = with_a_large_waist()
  tab.type("Room at the waist", "18 cm")
  tab.click("in")
  tab.click("Allow 4.7 in of room to see 161")
  tab.reload()
  expect total(tab) == "161 garments" and rooms(tab) == ["4.7 in", "7 in", "4.7 in"]
}

test "no room is offered to a waist that every size is tight on" {
  tab = open_tab("/")
  tab.type("Waist", "190")
  allow_everywhere(tab, each("6 cm", "12 cm", "18 cm"))
  expect total(tab) == "0 garments" and offer(tab) == ""
}

test "a tick that's made far down the page brings the first result into view" {
  tab = open_tab("/")
  tab.resize(1400, 900)
  tab.click("Show more")
  expect tab.bounding_box(css(".total")).y < -500.0
  tab.click(checkbox("Blue"))
  expect 0.0 <= tab.bounding_box(css(".total")).y < 100.0
}

fn scroll_to_card(tab: BrowserTab, card: Int) {
  while tab.count(css(".garment")) < card { tab.click("Show more") }
  tab.focus(css(".garment:nth-child({card}) .picture"))
  expect not is_first_card_in_view(tab)
}

// On a phone, the whole of it is between the header and the bottom of the window.
fn is_first_card_in_view(tab: BrowserTab) -> Bool {
  header = tab.bounding_box(css(".rack > header"))
  card = tab.bounding_box(css(".garment:first-child"))
  header.y + header.height <= card.y and card.y + card.height <= 780.0
}

test "on a phone, a new order shows the start of the rack" {
  tab = open_tab("/")
  tab.resize(390, 780)
  for (order, first) in [
    ("Price, low to high", "Thistle Crew Tee | $12"),
    ("Price, high to low", "Cove Trench | $296"),
  ] {
    scroll_to_card(tab, 21)
    tab.type("Sort by", order)
    expect first_card(tab).starts_with(first) and is_first_card_in_view(tab)
  }
}

// All that a phone's header can do to the list.
type Change = sort(Order) | search | press_in_filters(Text)

test "however a phone's header changes the list, its start comes into view" {
  set_time_limit(120s)

  changes = Order.all.map(order => Change.sort(order))
    + [:search, :press_in_filters(checkbox("Blue")), :press_in_filters("Clear Size")]

  // A new list has 24 cards, so the page is too short for the second of these afterward.
  card = each(9, 45)
  tab = open_tab("/?size=m&sort=dearest")
  tab.resize(390, 780)
  left_behind = changes.filter(change => {
    scroll_to_card(tab, card)
    match change {
      :sort(order) => tab.type("Sort by", order.label)
      :search => {
        tab.type("Search", "green")
        tab.press("enter")
      }
      :press_in_filters(target) => {
        for step in [css("button.opener"), target, css("button.done")] { tab.click(step) }
      }
    }

    not is_first_card_in_view(tab)
  })

  expect left_behind == []
}
