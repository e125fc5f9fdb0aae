fn size_for(body: Body, cut: Cut, maker: Maker = :alder) -> LabelSize? {
  Fitting { body, maker, cut }.best_size()
}

test "in every chart, each size is larger than the one before" {
  cell = span(each(Maker.all), each(LabelSize.all), each(Measure.all))
  expect cell.least < cell.most
}

test "one body takes different sizes from different makers" {
  sizes = Maker.all.filter_map(maker => size_for(Body { chest: 950 }, :top, maker))
  expect sizes == [:m, :m, :s, :l, :s, :l]
}

test "a measurement on the line between two sizes takes the smaller" {
  expect size_for(Body { chest: 980 }, :top) == :m
  expect size_for(Body { chest: 981 }, :top) == :l
}

test "only the measurements that a garment covers matter" {
  body = Body { chest: 920, waist: 760, hips: 1000 }
  expect size_for(body, :top) == :s
  expect size_for(body, :bottom) == :m
  expect size_for(body, :full) == :m
  expect not Fitting { body: Body { chest: 920 }, maker: :alder, cut: :bottom }.is_measured()
}

test "sizing up may leave 6 cm to spare, and no more" {
  expect size_for(Body { waist: 760, hips: 1080 }, :bottom) == :l
  expect size_for(Body { waist: 759, hips: 1080 }, :bottom) is none
}

test "a body that's off either end of a chart has no size in it" {
  expect size_for(Body { chest: 1300 }, :top) == :xxxl
  expect size_for(Body { chest: 1301 }, :top) is none
  expect size_for(Body { chest: 740 }, :top) == :xs
  expect size_for(Body { chest: 739 }, :top) is none
}
