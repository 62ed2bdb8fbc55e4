import test_tabs { css, open_blank_tab, open_tab }
import ./views/driving { owl }

with test_tabs

test "the page opens on the first minute, with one ribbon for each site" {
  tab = open_tab("/")
  expect tab.texts(css(".today")) == ["Mon Mar 1, 00:00"]
  expect tab.texts(css(".lane h2"))
    == ["www", "api", "mail", "shop", "cdn"].map(name => "{name}.jam.example")
  expect tab.texts(css(".ribbon")) == [1, 6, 10, 17, 29].map(date => "expires Apr {date}")
}

test "on a phone, a chosen server, its card and the controls are all in sight together" {
  tab = open_blank_tab()
  tab.add_touch_screen()
  tab.resize(each(320, 390), 740)
  is_linked = each(false, true)
  tab.visit(if is_linked { "/#69120/shop-3" } else { "/#69120" })
  if not is_linked { tab.tap("Show me") }
  (badge, card) = (tab.bounding_box(owl("shop-3")), tab.bounding_box(css(".inspector")))
  expect 0.0 <= badge.y and badge.y + badge.height <= card.y
  expect card.y + card.height <= tab.bounding_box(css(".transport")).y
  expect tab.bounding_box(css(".today time")).y >= 0.0
  expect not tab.overflows_horizontally(css("html"))
}

test "the page survives being used at random" {
  set_time_limit(120s)
  open_tab("/").run_random_steps(60)
}
