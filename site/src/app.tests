import test_tabs { BoundingBox, BrowserTab, css, open_blank_tab, open_tab }
import ./views/driving { is_within, open_sized, owl }

with test_tabs

// Each of `parts` is wholly in the window, and none of `covers` touches it. Both are selectors.
fn expect_in_sight(tab: BrowserTab, width: Int, height: Int, parts: Str, covers: Str) {
  window = BoundingBox { x: 0.0, y: 0.0, width: F64(width), height: F64(height) }
  covered = tab.bounding_boxes(css(covers))
  for part in tab.bounding_boxes(css(parts)) {
    expect is_within(part, window)
    expect covered.filter(cover => cover.overlaps(part)) == []
  }
}

test "the page opens on the first minute, with one ribbon for each site" {
  tab = open_tab("/")
  expect tab.texts(css(".today")) == ["Mon Mar 1, 00:00"]
  expect tab.texts(css(".lane h2"))
    == ["www", "api", "mail", "shop", "cdn"].map(name => "{name}.jam.example")
  expect tab.texts(css(".ribbon")) == [1, 6, 10, 17, 29].map(date => "expires Apr {date}")
}

test "on a projector, the outage and all sixteen owls are in sight" {
  tab = open_sized(1024, 768, each("/#69500", "/#69500/shop-3"))
  expect tab.count(css(".owl")) == 16 and tab.bounding_box(css(".page")).y == 0.0
  expect_in_sight(tab, 1024, 768, ".owl svg", ".transport, .inspector")
}

test "on a phone, a chosen server, its card and the controls are all in sight together" {
  tab = open_blank_tab()
  tab.add_touch_screen()
  tab.resize(each(320, 390), 740)
  is_linked = each(false, true)
  tab.visit(if is_linked { "/#69120/shop-3" } else { "/#69120" })
  if not is_linked { tab.tap("Show me") }
  (badge, card) = (tab.bounding_box(owl("shop-3")), tab.bounding_box(css(".inspector")))
  expect 0.0 <= badge.y and badge.y + badge.height <= card.y
  expect card.y + card.height <= tab.bounding_box(css(".transport")).y
  expect tab.bounding_box(css(".today time")).y >= 0.0
  expect not tab.overflows_horizontally(css("html"))
}

test "the page survives being used at random" {
  set_time_limit(120s)
  open_tab("/").run_random_steps(60)
}
