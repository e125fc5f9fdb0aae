import test_tabs { css, open_tab }
import ./reading { checkbox, total }

with test_tabs

test "on a phone the facets are in a drawer, and nothing runs off the screen" {
  tab = open_tab("/")
  tab.resize(each(340, 390), 800)
  tab.click(css("button.opener"))
  tab.click(checkbox("Coats"))
  tab.click("Show 30 garments")
  expect total(tab) == "30 garments" and not tab.is_visible(checkbox("Coats"))
  tab.click("Try an example")
  expect not tab.overflows_horizontally(css("html"))
}
