import ./samples { fitting_for }

fn size_for(body: Body, cut: Cut, maker: Maker = :alder, leeway: Leeway = Leeway {}) -> LabelSize? {
  fitting_for(body, cut, maker, leeway).best_size()
}

test "one body takes different sizes from different makers" {
  sizes = Maker.all.filter_map(maker => size_for(Body { chest: 950 }, :top, maker))
  expect sizes == [:m, :m, :s, :l, :s, :l]
}

test "a measurement on the line between two sizes takes the smaller" {
  expect size_for(Body { chest: 980 }, :top) == :m
  expect size_for(Body { chest: 981 }, :top) == :l
}

test "only the measurements that a garment covers matter" {
  body = Body { chest: 920, waist: 760, hips: 1000 }
  expect size_for(body, :top) == :s
  expect size_for(body, :bottom) == :m
  expect size_for(body, :full) == :m
  expect not fitting_for(Body { chest: 920 }, :bottom).is_measured()
}

test "sizing up may leave 6 cm to spare, and no more" {
  expect size_for(Body { waist: 760, hips: 1080 }, :bottom) == :l
  expect size_for(Body { waist: 759, hips: 1080 }, :bottom) is none
}

test "a body that's off either end of a chart has no size in it" {
  expect size_for(Body { chest: 1300 }, :top) == :xxxl
  expect size_for(Body { chest: 1301 }, :top) is none
  expect size_for(Body { chest: 740 }, :top) == :xs
  expect size_for(Body { chest: 739 }, :top) is none
}

test "a room is for its own measurement, and ends at the very millimeter" {
  // These hips need an L, whose waist begins at 82 cm.
  (room, least) = each((Room.twelve, 700), (:eighteen, 640))
  leeway = Leeway { waist: room }
  expect size_for(Body { waist: least, hips: 1080 }, :bottom, leeway: leeway) == :l
  expect size_for(Body { waist: least - 1, hips: 1080 }, :bottom, leeway: leeway) is none

  elsewhere = Leeway { chest: room, hips: room }
  expect size_for(Body { waist: 759, hips: 1080 }, :bottom, leeway: elsewhere) is none
}

test "more room never moves a size that fits, or lets a tight one through" {
  leeway = Leeway { chest: each(Room.all) }
  expect size_for(Body { chest: 950 }, :top, leeway: leeway) == :m
  expect size_for(Body { chest: 1301 }, :top, leeway: leeway) is none
}

fn sizes_up_for(chest: Millimeters, room: Room) -> List<LabelSize> {
  leeway = Leeway { chest: room, next_size_up: true }
  fitting_for(Body { chest }, :top, leeway: leeway).sizes()
}

test "the next size up counts only while it's wearable, and the one after it never does" {
  // An L begins at 98 cm, an XL at 104, a 2XL at 112 and a 3XL at 120.
  expect sizes_up_for(980, each(Room.all)) == [:m, :l]
  expect sizes_up_for(1060, :six) == [:xl, :xxl]
  expect sizes_up_for(1059, :six) == [:xl]
  expect sizes_up_for(1059, :twelve) == [:xl, :xxl]
}

test "there's no size above the largest, and none above no size" {
  expect sizes_up_for(1250, :eighteen) == [:xxxl]
  expect sizes_up_for(each(610, 1301), :eighteen).is_empty()
}
