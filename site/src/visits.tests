// Takes the same steps on the page and in the model, and compares the two after each one.
import test_tabs { BrowserTab, css, open_tab }
import ./model { facet_names }
import ./rules/bodies { Measure }
import ./rules/catalog
import ./rules/garments { Color, Garment, LabelSize }
import ./rules/showing { Order }
import ./shopper { Card, Place, Shopper }
import ./views/reading { checkbox, total }

with test_tabs

// A length is in tenths of the unit that's showing, and a card is given by its position.
pub type Step =
  | toggle(facet: Text, label: Text)
  | remove_tag(label: Text)
  | clear(facet: Text)
  | way_out(facet: Text)
  | untick_all
  | search(List<(Text, Text)>)
  | sort(Text)
  | enter(Measure, tenths: Int)
  | erase(Measure)
  | switch_unit
  | set_room(Measure, centimeters: Int)
  | flip_next_size
  | allow(centimeters: Int)
  | choose_color(card: Int, Color)
  | choose_size(card: Int, LabelSize)
  | press_heart(card: Int)
  | heart_in_another_tab(card: Int, Color, LabelSize)
  | show_more
  | back
  | forward
  | reload

pub data Visit { tab: BrowserTab, shopper: Shopper, garments: List<Garment> }

pub fn Visit.new() -> Visit {
  Visit { tab: open_tab("/"), shopper: Shopper(), garments: catalog.make() }
}

pub fn Visit.step(edit self, step: Step) {
  Log.line("{step}")  // A failure then shows the steps that led to it.
  before = (@shopper.wish(), copy @shopper.here.order)
  @act_on_page(step)
  @act_on_model(step)
  if before != (@shopper.wish(), copy @shopper.here.order) { @shopper.reset_rack() }

  @compare_controls()
  @compare_counts()
  @compare_cards()
  @compare_notes()
  @compare_hints()
}

pub fn Visit.cards(self) -> List<Card> { @shopper.cards(@garments) }

fn Visit.read(self, selector: Str) -> List<Text> { @tab.texts(css(selector)) }

fn Visit.act_on_page(self, step: Step) {
  match step {
    :toggle(_, label) => @tab.click(checkbox(label))
    :remove_tag(label) => @tab.click("Remove {label}")
    :clear(facet) => @tab.click("Clear {heading(facet)}")
    :way_out(facet) => @tab.click(@way_out(facet) else panic("that's no way out"))
    :untick_all => @tab.click("Untick all")
    :search(ticks) => {
      @tab.type("Search", ticks.map(tick => tick.1).join(" "))
      promised = @read(".suggestion .muted")
      @tab.press("enter")
      expect promised.first() == total(@tab)
    }
    :sort(order) => @tab.type("Sort by", order)
    :enter(measure, tenths) => @tab.type(measure.label, shopper.as_typed(tenths))
    :erase(measure) => @tab.type(measure.label, "")
    :switch_unit => @tab.click(if @shopper.is_in_inches { "cm" } else { "in" })
    :set_room(measure, room) => @tab.type("Room at the {measure.name}", @shopper.written(10 * room))
    :flip_next_size => @tab.click("Next size up too")
    :allow(_) => @tab.click(css(".more-room"))
    :choose_color(at, color) => @tab.click("Show {@cards()[at].garment.name} in {color.name}")
    :choose_size(at, size) => @tab.click("Show {@cards()[at].garment.name} in {size.label}")
    :press_heart(at) => @tab.click(css(".garment:nth-child({at + 1}) .heart button"))
    :heart_in_another_tab(at, color, size) => {
      other = open_tab("/?item={@cards()[at].garment.id}.{color.name}.{size.name}")
      other.click(css("dialog [aria-label^=Favorite]"))
      other.close()
    }
    :show_more => @tab.click("Show more")
    :back => @tab.back()
    :forward => @tab.forward()
    :reload => @tab.reload()
  }
}

fn Visit.act_on_model(edit self, step: Step) {
  ticks = copy @shopper.here.ticks
  match step {
    :toggle(facet, label) if not ticks.has((facet, label)) =>
      @shopper.set_ticks(ticks + [(facet, label)])
    :toggle(_, label) | :remove_tag(label) => @shopper.set_ticks(ticks.filter(it => it.1 != label))
    :clear(facet) | :way_out(facet) => @shopper.set_ticks(ticks.filter(it => it.0 != facet))
    :untick_all => @shopper.set_ticks([])
    :search(named) =>
      @shopper.set_ticks(named + ticks.filter(it => not named.any(other => other.0 == it.0)))
    :sort(order) => @shopper.go(Place { ticks, order })
    :enter(measure, tenths) => @shopper.enter(measure, tenths)
    :erase(measure) => @shopper.erase(measure)
    :switch_unit => @shopper.switch_unit()
    :set_room(measure, room) => @shopper.set_room(measure, room)
    :flip_next_size => @shopper.flip_next_size()
    :allow(room) => @shopper.allow(room)
    :choose_color(at, color) => @shopper.choose_color(copy @cards()[at], color)
    :choose_size(at, size) => @shopper.choose_size(copy @cards()[at], size)
    :press_heart(at) => @shopper.press_heart(copy @cards()[at])
    :heart_in_another_tab(at, color, size) => {
      garment = copy @cards()[at].garment
      @shopper.toggle_favorite(garment, garment.variant_in(color, size) else panic("it isn't made"))
    }
    :show_more => @shopper.show_more()
    :back => @shopper.back()
    :forward => @shopper.forward()
    :reload => @shopper.reload()
  }
}

fn Visit.compare_controls(self) {
  labels = @shopper.here.ticks.map(tick => tick.1).sorted()
  expect @read(".value input:checked ~ .name").sorted() == labels
  expect Order.from_name(@tab.value("Sort by"))?.label == @shopper.here.order
  expect @read(".tag").sorted() == labels
  expect @read(".segmented [aria-pressed=true]")
    == [if @shopper.is_in_inches { "in" } else { "cm" }]
  for measure in Measure.all {
    expect @tab.value(css("#{measure.name}")) == @shopper.field(measure)
  }

  expect reading.rooms(@tab) == @shopper.wish().rooms.map(room => @shopper.written(10 * room))
  expect @tab.is_checked("Next size up too") == @shopper.wish().next_size_up
}

fn Visit.compare_counts(self) {
  for facet in facet_names {
    labels = @read(".facet-{facet} .name")
    expect labels.sorted() == model.values_in(facet, @garments)
    counts = @shopper.wish().counts(@garments, facet, labels)
    expect @read(".facet-{facet} .count") == counts.map(count => "{count}")
  }
}

fn Visit.compare_cards(self) {
  expect total(@tab) == @shopper.wish().found(@garments).size.with_noun("garment", "garments")
  cards = @cards()
  expect @read(".garment h3") == cards.map(card => card.garment.name)
  expect @read(".garment .price strong") == cards.map(card => "${card.shown.price}")
  expect @read(".garment .variant")
    == cards.map(it => "{it.garment.maker.label} · {it.shown.color.label}, {it.shown.size.label}")
  expect @read(".garment .sizes label")
    == cards
      .flat_map(card => card.matches.filter(it => it.color == card.shown.color))
      .map(it => "{it.size.label}")
  expect @tab.count(css(".garment .colors label"))
    == cards.sum(card => Set.of(card.matches.map(it => it.color)).size)
  expect @read(".garment:has(.size-up) h3")
    == cards
      .filter(it => @shopper.wish().is_size_up(it.garment, it.shown.size))
      .map(it => it.garment.name)
  expect @read(".garment:has(.heart [aria-pressed=true]) h3")
    == cards.filter(it => @shopper.tray.has((it.garment.id, it.shown))).map(it => it.garment.name)
  expect @tab.count(css(".tray li")) == @shopper.tray.size
}

fn Visit.compare_notes(self) {
  wish = @shopper.wish()
  if wish.body.is_empty() { return }
  notes = @read(".garment .fit")
  for at, card in @cards() {
    places = wish.loose_places(card.garment, card.shown.size)
      .map(((measure, spare)) => "{@shopper.written(spare)} at the {measure.name}")
    match places {
      [a] => expect notes[at] == "Loose by {a}"
      [a, b] => expect notes[at] == "Loose by {a} and {b}"
      [a, b, c] => expect notes[at] == "Loose by {a}, {b} and {c}"
      else => expect notes[at].starts_with("Fits") or notes[at].starts_with("Add your")
    }
  }
}

fn Visit.compare_hints(self) {
  misses = @shopper.wish().near_misses(@garments)
  expect @read(".near-misses strong").join("")
    == if misses == 0 { "" } else { "{misses.with_noun("near miss", "near misses")} left out." }
  expect @read(".nothing button").filter(text => text != "Check my measurements")
    == facet_names.filter_map(facet => @way_out(facet))
  offer = @shopper.wish()
    .offer(@garments)
    .map(((room, count)) => "Allow {@shopper.written(10 * room)} of room to see {count}")
  expect @read(".more-room").join("|") == (offer else "")
}

// What an empty rack should offer for this facet, if anything.
pub fn Visit.way_out(self, facet: Str) -> Text? {
  wish = @shopper.wish()
  if not wish.found(@garments).is_empty() { return none }
  count = wish.without(facet).found(@garments).size
  if count == 0 { none } else { "Clear {heading(facet)} to see {count}" }
}

fn heading(facet: Str) -> Text {
  match facet {
    "kind" => "Category"
    "offer" => "Offers"
    else => facet[..1].upper_ascii() + facet[1..]
  }
}

test "the page agrees with the model through a visit that takes every kind of step" {
  set_time_limit(120s)

  steps: List<Step> = [
    :toggle("color", "Blue"),
    :toggle("color", "Green"),
    :show_more,
    :choose_color(1, :green),
    :choose_size(0, :xs),
    :press_heart(1),
    :heart_in_another_tab(0, :green, :m),
    :sort("Price, high to low"),
    :back,
    :forward,
    // This is no chest in centimeters, but it becomes one in inches.
    :enter(:chest, 374),
    :switch_unit,
    :enter(:hips, 398),
    :flip_next_size,
    :allow(12),
    :set_room(:chest, 6),
    :toggle("size", "M"),
    :search([("color", "Red"), ("kind", "Tees"), ("fabric", "Wool")]),
    :way_out("fabric"),
    :switch_unit,
    :back,
    :back,
    :sort("Price, low to high"),
    // The sort is undone, since a search that changes nothing is no step for Back.
    :search([("size", "M")]),
    :back,
    :enter(:waist, 332),
    :reload,
    :remove_tag("Blue"),
    :toggle("offer", "On sale"),
    :toggle("size", "M"),
    :erase(:chest),
    :clear("color"),
    :untick_all,
  ]
  var visit = Visit()
  for step in steps { visit.step(step) }
}

test "a card's color and size outlast a change of the other, but not a new measurement" {
  // The first card is a pair of pants that's dearer in green, and whose size no chest decides.
  var visit = Visit()
  visit.step(:choose_size(0, :xs))
  visit.step(:choose_color(0, :green))
  visit.step(:choose_size(0, :m))
  visit.step(:enter(:chest, 950))
}

test "a size that came with a color outlasts one that lacks it, until the order changes" {
  set_time_limit(120s)

  // The first card starts on this favorite, and has no XL in green.
  steps: List<Step> = [
    :heart_in_another_tab(0, :pink, :xl),
    :choose_color(0, :green),
    :choose_color(0, :teal),
    :choose_size(0, :xxl),
    :choose_color(0, :green),
    :sort("Price, low to high"),
    :back,
    :choose_color(0, :teal),
  ]
  var visit = Visit()
  for step in steps { visit.step(step) }
}

test "a number that a reload or a conversion left in a field is kept like one that was typed" {
  set_time_limit(120s)

  var visit = Visit()
  for step in [Step.enter(:chest, 520), :reload, :enter(:waist, 460), :switch_unit] {
    visit.step(step)
  }

  for step in [Step.switch_unit, :switch_unit, :enter(:hips, 1010), :switch_unit] {
    visit.step(step)
  }
}

test "the page agrees with the model for a shopper who needs more room" {
  set_time_limit(120s)

  steps: List<Step> = [
    :enter(:chest, 1070),
    :enter(:waist, 1020),
    :enter(:hips, 1050),
    :show_more,
    :set_room(:hips, 12),
    :toggle("color", "Blue"),
    :switch_unit,
    :set_room(:chest, 18),
    :flip_next_size,
    :back,
    :reload,
    :search([("kind", "Pants"), ("fabric", "Silk")]),
    :way_out("fabric"),
    :set_room(:hips, 6),
    :allow(12),
  ]
  var visit = Visit()
  for step in steps { visit.step(step) }
}

test "the page agrees with the model as favorites go in and out of the filters" {
  set_time_limit(120s)

  // The first card is a pair of pants, except under a sort by price.
  steps: List<Step> = [
    :heart_in_another_tab(0, :green, :m),
    :heart_in_another_tab(0, :pink, :xl),
    // A new color keeps the favorite's size.
    :choose_color(0, :teal),
    :toggle("color", "Green"),
    :toggle("color", "Pink"),
    :enter(:waist, 780),
    :enter(:waist, 660),
    :erase(:waist),
    :sort("Price, high to low"),
    :press_heart(0),
    :back,
    :press_heart(0),
    :heart_in_another_tab(0, :green, :xs),
    :reload,
    :heart_in_another_tab(0, :green, :xs),
  ]
  var visit = Visit()
  for step in steps { visit.step(step) }
}
