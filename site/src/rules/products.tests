import ./samples { small_catalog }

fn title_for(code: Str) -> Text? { look_up(small_catalog(), try Sku.from_code(code))?.title() }

test "a code names a variant only if that variant is made" {
  expect title_for("1.red.m") == "Sample Crew Tee, Red, M"
  expect title_for(each("1.blue.m", "9.red.m", "", "1.red", "x.red.m", "1.red.huge")) is none
}
