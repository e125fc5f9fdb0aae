import test_tabs { css, open_tab }

test "every style has a drawing" with test_tabs {
  expect open_tab("/").count(css(".drawing")) == 24
}
