import test_tabs { css }
import ../calendar { april, march }
import ./driving { open_at, scrub }

with test_tabs

test "each old ribbon says how it ended, and each fresh one when it expires" {
  tab = open_at(april(26, 0))
  expect tab.texts(css(".ending"))
    == ["28 days to spare", "11 days to spare", "6 h to spare", "down for 35 h"]
  expect tab.texts(css(".site-3 .expiry")) == ["expired Apr 17", "expires Jun 16"]
  expect tab.count(css(".is-spent")) == 4
  scrub(tab, march(18, 21))
  expect tab.texts(css(".site-3 .ribbon")) == ["expires Apr 17"]
}

test "today's line meets a ribbon's end at the moment that it expires" {
  tab = open_at(april(17, 22))
  tab.resize(each(390, 1440), 900)
  line = tab.bounding_box(css(".today"))
  ribbon = tab.bounding_boxes(css(".site-3 .cloth"))[0]
  expect (ribbon.x + ribbon.width - (line.x + line.width / 2.0)).abs() < 0.5
}

test "an outage is drawn from its ribbon's end to today's line" {
  tab = open_at(april(19, 8))
  (line, gap) = (tab.bounding_box(css(".today")), tab.bounding_box(css(".gap")))
  ribbon = tab.bounding_boxes(css(".site-3 .cloth"))[0]
  expect (gap.x - (ribbon.x + ribbon.width)).abs() < 0.5
  expect (gap.x + gap.width - (line.x + line.width / 2.0)).abs() < 0.5
  expect tab.texts(css(".is-outage")) == ["down for 34 h"]
}

test "a fresh ribbon shows its roll until it's fully out, and then its date" {
  tab = open_at(march(19, 9))
  expect tab.count(css(".site-3 .roll")) == 1 and tab.count(css(".site-3 .expiry")) == 1
  scrub(tab, march(19, 10))
  expect tab.count(css(".site-3 .roll")) == 0 and tab.count(css(".site-3 .expiry")) == 2
}

test "a ribbon is expired from the minute that its server goes down, and doesn't fade under it" {
  tab = open_at(april(17, 22))
  expect tab.texts(css(".site-3 :is(.expiry, .ending)"))
    == ["expired Apr 17", "just went down", "expires Jun 16"]
  expect tab.count(css(".site-3 .is-spent")) == 0
}
