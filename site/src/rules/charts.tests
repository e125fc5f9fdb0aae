test "in every chart, each size is larger than the one before" {
  cell = span(each(Maker.all), each(LabelSize.all), each(Measure.all))
  expect cell.least < cell.most
}
