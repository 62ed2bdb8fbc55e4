import test_tabs { BrowserTab, css, open_tab }
import ../calendar { april, hour, march }
import ../season
import ./driving { open_at, open_sized, owl, scrub, standing, today, twenty_tries }

with test_tabs

// Which of its site's ribbons is under a server's feet, going by where they are on the screen.
fn ribbon_under(tab: BrowserTab, name: Str) -> Int? {
  box = tab.bounding_box(owl(name))
  (x, y) = (box.x + box.width / 2.0, box.y + box.height)
  tab.bounding_boxes(css(".lane:has([data-server={name}]) .cloth")).find_where(
    cloth => cloth.x <= x <= cloth.x + cloth.width and cloth.y <= y <= cloth.y + cloth.height
  )
}

test "an owl counts down the certificate that it serves, even with a new file on its disk" {
  tab = open_at(march(19, 12))
  expect tab.count(css(".site-3 .file")) == 4
  expect tab.texts(css(".site-3 .owl .left")) == ["29 days", "29 days", "29 days", "29 days"]
  scrub(tab, april(17, 12))
  expect tab.count(css(".site-3 .file")) == 1
  expect tab.texts(css(".site-3 .owl .left")) == ["60 days", "60 days", "10 h", "60 days"]
  expect tab.texts(css(".owl .feathers-expiring .name")) == ["shop-3"]
  scrub(tab, april(17, 22))
  expect tab.texts(css(".owl .feathers-down text")) == ["shop-3", "expired"]
}

test "an owl counts down between the slider's hours too, to its last minute" {
  tab = open_tab("/#{april(17, 22) - 1}")
  expect tab.texts(css(".owl .feathers-expiring text")) == ["shop-3", "1 min"]
}

test "an owl stands on the old ribbon until its own reload" {
  tab = open_at(march(19, 19))
  expect ribbon_under(tab, "shop-1") == 0 and ribbon_under(tab, "shop-3") == 0
  scrub(tab, april(19, 8))
  expect ribbon_under(tab, "shop-1") == 1 and ribbon_under(tab, "shop-3") == 0
  scrub(tab, april(19, 15))
  expect ribbon_under(tab, "shop-3") == 1
}

test "on any screen, the four stragglers stand on old ribbons, and the other owls on new ones" {
  tab = open_at(april(9, 20))
  (width, height) = each((320, 740), (1280, 700), (1920, 1200))
  tab.resize(width, height)
  for name in season.scripts.flat_map(script => script.servers) {
    expect ribbon_under(tab, name)
      == if name is "mx-2" | "shop-3" | "cdn-2" | "cdn-4" { 0 } else { 1 }
  }
}

test "a hopping owl is drawn between the two ribbons, and alone has its wings out" {
  tab = open_at(march(20, 5))
  tops = ["shop-1", "shop-2", "shop-3"].map(name => tab.bounding_box(owl(name)).y)
  expect tops[0] < tops[1] < tops[2]
  expect tab.texts(css(".is-airborne .name")) == ["shop-2"]
  expect tab.texts(css(".owl:has(.wings) .name")) == ["shop-2"]
}

test "a rescue at the season's end lands at once, whether it's pressed or linked" {
  is_linked = each(false, true)
  rescue = if is_linked { "/87840.copy.cdn-4,87840.reload.cdn-4" } else { "" }
  tab = open_sized(1280, 720, "/#87840/cdn-4{rescue}")
  if not is_linked {
    for pressed in ["Copy now", "Reload now"] { tab.click(pressed) }
  }

  expect today(tab) == "Sat May 1, 00:00" and standing(tab) == "58 days left, Up to date"
  expect ribbon_under(tab, "cdn-4") == 1 and tab.count(css(".wings")) == 0
  expect tab.bounding_boxes(css(".site-4 .owl"))
    .all(box => box.y == tab.bounding_box(owl("cdn-4")).y)
  expect tab.texts(css(".site-4 :is(.expiry, .ending)"))
    == ["expired Apr 29", "down for 45 h", "expires Jun 28"]
}

test "a hop in the season's last six hours lands at its end, and an earlier one takes all six" {
  (at, flying, landed) = each((87700, 87770, 87840), (80640, 80999, 81000))
  rescue = "{at}.copy.cdn-4,{at}.reload.cdn-4"
  tab = open_sized(1280, 720, "/#{flying}//{rescue}")
  expect tab.texts(css(".owl:has(.wings) .name")) == ["cdn-4"]
  tab.visit("/#{landed}//{rescue}")
  expect tab.count(css(".wings")) == 0 and ribbon_under(tab, "cdn-4") == 1
}

test "a late rescue stops the replay at the season's end, which is where stepping finds its hop" {
  tab = open_sized(1280, 720, "/#87700/cdn-4")
  tab.click("Copy now")
  driving.reload(tab)
  expect today(tab) == "Sat May 1, 00:00" and tab.is_visible("Replay")
  expect ribbon_under(tab, "cdn-4") == 1 and tab.count(css(".wings")) == 0
  expect standing(tab) == "58 days left, Up to date"
  expect tab.texts(css(".site-4 .ending")) == ["down for 42 h"]
  tab.click("Previous event")
  expect today(tab) == "Fri Apr 30, 21:40"
  tab.click("Next event")
  expect today(tab) == "Sat May 1, 00:00"
}

test "a reload that achieves nothing at the season's end leaves its owl just as it was" {
  (name, words) = each(("cdn-4", "Expired, Down"), ("web-1", "30 days left, Up to date"))
  tab = open_sized(1280, 720, "/#87840/{name}")
  drawing = css("[data-server={name}] *")
  before = tab.bounding_boxes(drawing)
  tab.click("Reload now")
  expect tab.has_text(css(".last-try"), "{name} reloaded") and standing(tab) == words
  expect tab.bounding_boxes(drawing) == before
}

test "a straggler holds a file only if its copy arrived" {
  expect open_at(april(2, 0)).texts(css(".owl:has(.file) .name")) == ["shop-3", "cdn-2"]
}

// A fallen owl leans out of its button, so its body and legs are measured too.
fn expect_nothing_stood_on(tab: BrowserTab) {
  readable = tab.bounding_boxes(css(".expiry, .cross"))
  owls = css(".owl:not(.is-airborne), .owl .feathers-down :is(.body, .legs)")
  for perched in tab.bounding_boxes(owls) {
    expect readable.filter(box => box.overlaps(perched)) == []
  }
}

test "the stragglers don't stand on their dates, or api's owls on its crosses" {
  (width, height) = each((1280, 720), (1024, 768))
  tab = open_sized(width, height, each("/#57420", "/#33000"))
  expect tab.count(css(".cross")) == 3
  expect tab.is_visible("expires Apr 10") and tab.is_visible("expires Apr 17")
  expect_nothing_stood_on(tab)
}

// One of these steps falls in the outage.
test "all season, no perched or fallen owl touches a date or a cross" {
  set_time_limit(120s)
  (width, height) = each((1280, 720), (1024, 768), (1440, 900), (375, 560))
  tab = open_sized(width, height, "/")
  for now in 0..=season.end by 84 * hour {
    tab.visit("/#{now}")
    expect_nothing_stood_on(tab)
  }
}

test "nor does one that has just landed from a try, or that falls on Thursday" {
  set_time_limit(120s)
  (width, height) = each((1280, 720), (1024, 720), (375, 560))
  tab = open_sized(width, height, "/")
  for now in [2060, 9360, 20360, 26160, 34080, 49360, 81000, 85140, 86360] {
    tab.visit("/#{now}//{twenty_tries}")
    expect_nothing_stood_on(tab)
  }
}
