// A model of what the page remembers, written from the README: the filters, the order, the
// browser's history, what's been typed, what's been chosen on the cards and what's in the tray.
import ./model { Wish }
import ./rules/bodies { Measure }
import ./rules/garments { Color, Garment, LabelSize, Variant }

pub const orders: List<Text> = ["Featured", "Price, low to high", "Price, high to low"]

// Back and Forward bring back these, and leave the measurements as they are.
pub data Place { ticks: List<(Text, Text)> = [], order: Text = "Featured" }

// The number in a measurement's field, and its length if it's one that a body could have.
data Entry { tenths: Int, millimeters: Int? }

pub type Shopper {
  pub readonly here: Place = Place {},
  pub readonly behind: List<Place> = [],
  pub readonly ahead: List<Place> = [],
  pub readonly is_in_inches: Bool = false,
  pub readonly tray: List<(Int, Variant)> = [],
  entries: Map<Measure, Entry> = Map(),
  rooms: List<Int> = [6, 6, 6],
  next_size_up: Bool = false,
  chosen: Map<Int, (Color, LabelSize)> = Map(),
  most_cards: Int = 24,
}

pub fn Shopper.new() -> Shopper { Shopper {} }

pub fn Shopper.wish(self) -> Wish {
  body = Measure.all.filter_map(measure => (measure, try (try @entries.get(measure)).millimeters))
  Wish { ticks: @here.ticks.sorted(), body, rooms: @rooms, next_size_up: @next_size_up }
}

pub fn Shopper.go(edit self, take place: Place) {
  place.ticks.sort()
  if place == @here { return }
  @behind.push(replace(edit @here, place))
  @ahead.clear()
}

pub fn Shopper.set_ticks(edit self, ticks: List<(Text, Text)>) { @go(Place { ..@here, ticks }) }

pub fn Shopper.back(edit self) {
  if @behind.pop() is some(place) { @ahead.push(replace(edit @here, place)) }
}

pub fn Shopper.forward(edit self) {
  if @ahead.pop() is some(place) { @behind.push(replace(edit @here, place)) }
}

fn Shopper.length_of(self, tenths: Int) -> Int? {
  length = if @is_in_inches { (tenths * 254 + 99) / 100 } else { tenths }
  if 500 <= length <= 2000 { length } else { none }
}

pub fn Shopper.enter(edit self, measure: Measure, tenths: Int) {
  @entries[measure] = Entry { tenths, millimeters: @length_of(tenths) }
}

pub fn Shopper.erase(edit self, measure: Measure) { _ = @entries.swap_remove(measure) }

pub fn Shopper.set_room(edit self, measure: Measure, centimeters: Int) {
  @rooms[Int(measure)] = centimeters
}

pub fn Shopper.allow(edit self, centimeters: Int) {
  @rooms = @rooms.map(it => max(it, centimeters))
}

pub fn Shopper.flip_next_size(edit self) { @next_size_up = not @next_size_up }

pub fn Shopper.written(self, millimeters: Int) -> Text {
  if @is_in_inches {
    "{as_typed(millimeters * 100 / 254)} in"
  } else {
    "{as_typed(millimeters)} cm"
  }
}

pub fn Shopper.field(self, measure: Measure) -> Text {
  entry = @entries.get(measure) else return ""
  as_typed(entry.tenths)
}

pub fn as_typed(tenths: Int) -> Text { "{tenths / 10}.{tenths % 10}".replace(".0", "") }

pub fn Shopper.switch_unit(edit self) {
  @is_in_inches = not @is_in_inches
  keeps_numbers =
    @entries.any((_, entry) => entry.millimeters is none and @length_of(entry.tenths) is not none)
  for measure, entry in copy @entries {
    if keeps_numbers and @length_of(entry.tenths) is not none {
      @enter(measure, entry.tenths)
    } else if entry.millimeters is some(length) {
      @entries[measure] = Entry {
        ..entry,
        tenths: if @is_in_inches { length * 100 / 254 } else { length },
      }
    }
  }
}

pub fn Shopper.show_more(edit self) { @most_cards += 24 }

pub fn Shopper.reset_rack(edit self) {
  @chosen.clear()
  @most_cards = 24
}

// Measurements and the tray are saved, but an entry that was ignored isn't.
pub fn Shopper.reload(edit self) {
  @entries.retain((_, entry) => entry.millimeters is not none)
  @reset_rack()
}

pub data Card { garment: Garment, matches: List<Variant>, shown: Variant }

pub fn Shopper.cards(self, garments: [Garment]) -> List<Card> {
  wish = @wish()
  direction = match @here.order {
    "Price, low to high" => 1
    "Price, high to low" => -1
    else => 0
  }

  var cards = wish.found(garments).map(garment => {
    matches = wish.buyable(garment)
    Card { garment, matches, shown: @shown(garment, matches) }
  })

  cards.sort_by(card => direction * @cheapest(card.garment, card.matches).price)
  cards.truncate(@most_cards)
  cards
}

// A color that lacks the chosen size shows its cheapest.
fn Shopper.shown(self, garment: Garment, matches: [Variant]) -> Variant {
  (color, size) = @chosen.get(garment.id) else return @start(garment, matches)
  in_color = matches.filter(it => it.color == color)
  in_color.first_where(it => it.size == size) else @cheapest(garment, in_color)
}

fn Shopper.start(self, garment: Garment, matches: [Variant]) -> Variant {
  favorites = @tray.filter(((id, variant)) => id == garment.id and matches.has(variant))
  if @here.order == "Featured" and favorites.last() is some((_, variant)) { return variant }
  @cheapest(garment, matches)
}

pub fn Shopper.toggle_favorite(edit self, garment: Garment, variant: Variant) {
  favorite = (garment.id, variant)
  if @tray.has(favorite) { @tray.retain(it => it != favorite) } else { @tray.push(favorite) }
}

pub fn Shopper.press_heart(edit self, card: Card) {
  @chosen[card.garment.id] = (card.shown.color, card.shown.size)
  @toggle_favorite(card.garment, card.shown)
}

// Clicking what a card already shows isn't a choice.
pub fn Shopper.choose_color(edit self, card: Card, color: Color) {
  if color == card.shown.color { return }
  size = if @chosen.get(card.garment.id) is some((_, chosen)) { chosen } else { card.shown.size }
  @chosen[card.garment.id] = (color, size)
}

pub fn Shopper.choose_size(edit self, card: Card, size: LabelSize) {
  if size != card.shown.size { @chosen[card.garment.id] = (card.shown.color, size) }
}

fn Shopper.cheapest(self, garment: Garment, variants: [Variant]) -> Variant {
  if @wish().is_measured_for(garment) {
    return variants.sorted_by(it => (it.price, Int(it.size)))[0]
  }

  steps_from_medium = [2, 1, 0, 1, 2, 3, 4]
  variants.sorted_by(it => (it.price, steps_from_medium[Int(it.size)]))[0]
}
