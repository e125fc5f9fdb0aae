// Visits in which each step is drawn at random from those that the shopper could take next.
import random { Rng }
import test_tabs
import ./model { facet_names }
import ./rules/bodies { Measure }
import ./shopper { orders }
import ./visits { Step, Visit }

with test_tabs

// Each takes about 25 seconds. Raise this for a longer search.
const visit_count = 8

// How many times a visit tries each move.
table Move    | tries: Int {
  tick        | 6
  widen       | 2
  untick      | 3
  clear       | 1
  search      | 2
  sort        | 2
  measure     | 4
  erase       | 1
  switch_unit | 2
  set_room    | 3
  next_size   | 2
  allow       | 2
  choose      | 3
  heart       | 3
  other_tab   | 3
  show_more   | 1
  back        | 4
  forward     | 3
  reload      | 1
}

// Returns none if the move can't be made just now.
fn draw(edit rng: Rng, visit: Visit, move: Move) -> Step? {
  (wish, garments) = (visit.shopper.wish(), visit.garments)
  match move {
    :tick => draw_tick(edit rng, visit, try rng.choice(facet_names))
    :widen => draw_tick(edit rng, visit, (try rng.choice(wish.ticks)).0)
    :untick => {
      (facet, label) = try rng.choice(wish.ticks)
      rng.choice([Step.toggle(facet, label), :remove_tag(label)])
    }
    :clear => rng.choice([Step.clear((try wish.ticks.first()).0), :untick_all])
    :search => {
      var named = List<(Text, Text)>()
      for facet in rng.sample(facet_names.filter(it => it != "price"), rng.between(1, 3)) {
        named.push((facet, try rng.choice(model.values_in(facet, garments))))
      }

      :search(named)
    }
    :sort => :sort(try rng.choice(orders))
    :measure => {
      (measure, usual) = try rng.choice([(Measure.chest, 950), (:waist, 780), (:hips, 1010)])
      length = if rng.chance(0.8) { usual + rng.between(-80, 80) } else { rng.between(400, 2100) }

      // Now and then it's typed in the wrong unit.
      is_in_inches = visit.shopper.is_in_inches != rng.chance(0.2)
      :enter(measure, if is_in_inches { length * 100 / 254 } else { length })
    }
    :erase => :erase(try rng.choice(Measure.all))
    :switch_unit => :switch_unit
    :set_room => :set_room(try rng.choice(Measure.all), try rng.choice([6, 12, 18]))
    :next_size => :flip_next_size
    :allow => :allow((try wish.offer(garments)).0)
    :choose => {
      cards = visit.cards()
      if cards.is_empty() { return none }
      at = rng.below(cards.size)
      variant = try rng.choice(cards[at].matches)
      if variant.color == cards[at].shown.color {
        :choose_size(at, variant.size)
      } else {
        :choose_color(at, variant.color)
      }
    }
    // These keep to the first two cards, so that a garment comes to have several favorites.
    :heart | :other_tab => {
      cards = visit.cards()
      if cards.is_empty() { return none }
      at = rng.below(min(cards.size, 2))
      if move == :heart { return :press_heart(at) }
      variant = try rng.choice(cards[at].garment.variants.filter(it => it.stock > 0))
      :heart_in_another_tab(at, variant.color, variant.size)
    }
    :show_more if visit.cards().size < wish.found(garments).size => :show_more
    :back if not visit.shopper.behind.is_empty() => :back
    :forward if not visit.shopper.ahead.is_empty() => :forward
    :reload => :reload
    else => none
  }
}

fn draw_tick(edit rng: Rng, visit: Visit, facet: Str) -> Step? {
  label = try rng.choice(model.values_in(facet, visit.garments))
  if visit.shopper.wish().counts(visit.garments, facet, [label]) == [0] { return none }
  :toggle(facet, label)
}

// An empty rack has no cards to compare, so a visit doesn't stay at one.
fn escape(edit rng: Rng, visit: Visit) -> Step? {
  if not visit.cards().is_empty() { return none }
  if rng.choice(facet_names.filter(it => visit.way_out(it) is not none)) is some(facet) {
    return :way_out(facet)
  }

  if rng.choice(visit.shopper.wish().body) is some((measure, _)) {
    :erase(measure)
  } else {
    :untick_all
  }
}

test "the page agrees with the model through a random visit" {
  set_time_limit(120s)

  var rng = random.new(u64(each(0..visit_count))), visit = Visit()
  var moves = Move.all.flat_map(move => List.filled(move.tries, move))
  rng.shuffle(edit moves)
  for move in moves {
    if draw(edit rng, visit, move) is some(step) { visit.step(step) }
    if escape(edit rng, visit) is some(step) { visit.step(step) }
  }
}
