import test_tabs { BrowserTab, css }
import ../calendar { april, march, may }
import ./driving { open_at, open_sized, scrub }

with test_tabs

test "each lane says how far its renewal has got, and what's left on paper and as served" {
  tab = open_at(march(22, 0))
  expect tab.texts(css(".renewal")) == [
    "Finished Mar 3",
    "Validation failed",
    "Unfinished: 2 of 3 moved",
    "Unfinished: 3 of 4 moved",
    "Not renewed yet",
  ]
  expect tab.texts(css(".time-left dd"))
    == [70, 70, 15, 15, 79, 19, 86, 26, 38, 38].map(days => "{days} days")
}

test "each failed validation leaves a cross, and no ribbon" {
  tab = open_at(march(13, 11))
  expect tab.texts(css(".site-1 .renewal")) == ["Validating…"] and tab.count(css(".cross")) == 1
  scrub(tab, march(22, 0))
  expect tab.count(css(".site-1 .cross")) == 3 and tab.count(css(".site-1 .ribbon")) == 1
}

test "the shop's renewal counts as finished only once its last server has moved" {
  tab = open_at(april(19, 8))
  expect tab.texts(css(".is-failing .renewal")) == ["Unfinished: 3 of 4 moved"]
  expect tab.texts(css(".totals dd")) == ["5", "3", "2", "1"]
  scrub(tab, april(19, 9))
  expect tab.texts(css(".site-3 .renewal")) == ["Finished Apr 19"]
  expect tab.texts(css(".totals dd")) == ["5", "4", "1", "0"] and tab.count(css(".is-failing")) == 0
}

test "servers that are waiting their turn aren't counted as stragglers" {
  expect open_at(march(3, 7)).texts(css(".totals dd")) == ["1", "0", "0", "0"]
}

test "a total is colored once it's above zero" {
  tab = open_at(0)
  expect tab.count(css(".totals :is(.is-good, .is-uneasy, .is-bad)")) == 0
  scrub(tab, april(17, 22))
  expect ["good", "uneasy", "bad"].flat_map(tone => tab.texts(css(".totals .is-{tone} dd")))
    == ["3", "2", "1"]
}

test "a cross is drawn at the time of its failure" {
  tab = open_at(march(21, 3))
  line = tab.bounding_box(css(".today"))
  is_on_line = tab.bounding_boxes(css(".cross")).map(box => box.x < line.x < box.x + box.width)
  expect is_on_line == [false, false, true]
}

test "only a figure that falls short of its paperwork is marked" {
  expect open_at(march(22, 0)).texts(css(".is-short dd")) == ["19 days", "26 days"]
}

// Owls are under the names as the season opens, and "down for 59 min" reaches furthest right.
test "on the smallest projector, nothing runs into a lane's words or figures" {
  tab = open_sized(1024, 720, "/#{each(0, april(17, 22) + 59, april(29, 3) + 59, may(1, 0))}")
  expect_words_clear(tab)
}

test "nor does the time to spare when she saves cdn-4, however early or late" {
  at = each(41940, 85081)
  tab = open_sized(1024, 720, "/#87840//30000.reload.shop-3,{at}.copy.cdn-4,{at}.reload.cdn-4")
  expect tab.count(css(".ending:not(.is-outage)")) == 5
  expect_words_clear(tab)
}

fn expect_words_clear(tab: BrowserTab) {
  words = tab.bounding_boxes(css(".lane header, .time-left"))
  for part in tab.bounding_boxes(css(".owl, .cloth, .ending")) {
    expect words.filter(box => box.overlaps(part)) == []
  }
}
