import ./bodies { Body }
import ./rooms { Leeway }
import ./samples { small_catalog }

fn misses(ticks: List<Tick>, body: Body = Body {}) -> Size {
  near_misses(small_catalog(), Filters { ticks, body })
}

test "the blue that's only in small and the blue medium that's sold out are near misses" {
  expect misses([:color(:blue), :size(:m)]) == 2
  expect misses([:color(:blue), :size(:m), :kind(:tees)]) == 1
  expect misses([:color(:green), :size(:l)]) == 0
}

test "your size counts as one more facet" {
  // This is an M at Alder & Ash, where the blue tee is an S and the blue pants have sold out.
  expect misses([:color(:blue)], body: Body { waist: 780 }) == 2
  expect misses([:color(:blue), :size(:m)], body: Body { waist: 1900 }) == 0
}

test "all a garment's sizes count if no measurement that was given matters to it" {
  // No top is made this large, which leaves the pants.
  expect misses([:color(:blue)], body: Body { chest: 1900 }) == 1
}

test "with nothing ticked, a near miss has sold out in your size" {
  // That's the sundress, which is an S at Odile. The tank isn't made in any size.
  expect misses([], body: each(Body {}, Body { waist: 680 })) == 1
  expect misses([], body: Body { waist: 780 }) == 0
}

test "only a facet that would bring something back is a way out" {
  filters = Filters { ticks: [:color(:green), :size(:l), :maker(:kinu)] }
  expect ways_out(small_catalog(), filters) == [WayOut { facet: :color, garments: 1 }]
}

test "a way out keeps the measurements" {
  // This is an M at Alder & Ash, and an L at Kinu.
  filters = Filters { ticks: [:color(:blue), :fabric(:silk)], body: Body { chest: 950 } }
  expect ways_out(small_catalog(), filters) == [WayOut { facet: :fabric, garments: 1 }]
}

fn offer_for(waist: bodies.Millimeters, leeway: Leeway = Leeway {}) -> RoomOffer? {
  // These hips need the pants in M, whose waist begins at 76 cm.
  filters = Filters { ticks: [:kind(:pants)], body: Body { waist, hips: 1000 }, leeway }
  room_offer(small_catalog(), filters)
}

test "the offer is for the least room that adds a garment" {
  expect offer_for(700) is none
  expect offer_for(each(699, 640)) == RoomOffer { room: :twelve, garments: 1 }
  expect offer_for(each(639, 580)) == RoomOffer { room: :eighteen, garments: 1 }
  expect offer_for(579) is none
  expect room_offer([], Filters {}) is none
}

test "room that's already allowed isn't offered" {
  expect offer_for(640, leeway: Leeway { waist: :twelve }) is none
  expect offer_for(640, leeway: Leeway { hips: :eighteen })?.room == :twelve
}
