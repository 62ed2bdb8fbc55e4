import test_tabs { BrowserTab, css, open_tab, wait }
import ../calendar { april, march }
import ./driving { open_at, scrub, standing, start, today }

with test_tabs

fn title(tab: BrowserTab) -> Text { tab.texts(css(".narrator h2"))[0] }

test "the outage's chapter begins at the minute that its server goes down" {
  tab = open_at(april(17, 21))
  expect title(tab) == "The near miss"
  tab.click(each("Next chapter", "Chapter 10: The outage"))
  expect title(tab) == "The outage" and today(tab) == "Sat Apr 17, 22:00"
  expect tab.texts(css(".site-3 .time-left dd")) == ["60 days", "expired"]
  tab.click("Show me")
  expect tab.texts(css(".inspector h2")) == ["shop-3 shop.jam.example"]
  expect standing(tab) == "Expired, Down"
  tab.click("Previous chapter")
  expect today(tab) == "Sat Apr 10, 05:00"
}

test "each chapter points to a server that's in the state it describes, with nothing in midair" {
  tab = open_at(0)
  var seen = List<Text>()
  while tab.is_enabled("Next chapter") {
    tab.click("Next chapter")
    tab.click("Show me")
    seen.push(tab.name_of(css(".owl[aria-pressed=true]")))
    expect tab.count(css(".is-airborne, .roll")) == 0
  }

  expect seen == [
    "web-1: 29 days, Waiting its turn",
    "api-1: 30 days, Renewal blocked",
    "mx-2: 28 days, Straggling",
    "shop-3: 28 days, Straggling",
    "api-2: 88 days, Up to date",
    "cdn-2: 27 days, Straggling",
    "mx-2: 5 days, Under a week left",
    "mx-2: 60 days, Up to date",
    "shop-3: expired, Down",
    "shop-3: 58 days, Up to date",
    "cdn-4: 3 days, Under a week left",
    "cdn-4: expired, Down",
  ]
}

test "playing runs through a chapter, unless it's been asked to pause there" {
  tab = open_at(march(6, 0))
  start(tab, "Play")
  wait(3s)
  expect title(tab) == "No ribbon to hop to" and tab.is_visible("Pause")

  scrub(tab, march(6, 0))
  tab.click("Pause at each chapter")
  for start in ["Sun Mar 7, 03:00", "Sat Mar 13, 04:00"] {
    tab.click("Play")
    wait(10s)
    expect today(tab) == start
  }
}

test "left alone, cdn-4 goes down on Thursday, and a thirteenth chapter says so" {
  tab = open_tab("/#85139")
  expect title(tab) == "Your turn" and tab.texts(css(".totals dd"))[3] == "0"
  tab.visit("/#85140")
  expect tab.is_visible("Chapter 13 of 13") and tab.texts(css(".totals dd"))[3] == "1"
  expect tab.has_text(css(".narrator.is-bad p"), "cdn-4 is down.")
}

test "the last chapter says what has become of cdn-4 so far, and is never marked" {
  (now, reloaded, words) = each(
    (85140, 80640, "cdn-4 was saved."),
    (85140, 85140, "cdn-4 was saved."),
    (85140, 85141, "cdn-4 is down."),
    (85141, 85141, "cdn-4 went down and came back."),
    (87840, 80639, "cdn-4 is down."),
  )
  tab = open_tab("/#{now}//80640.copy.cdn-4,{reloaded}.reload.cdn-4")
  expect tab.has_text(css(".narrator p"), words) and not tab.is_visible("In the original season")
}

test "the other chapters are marked from her earliest try's minute on" {
  tab = open_tab("/#69500/shop-3/30000.reload.shop-3")
  expect title(tab) == "The outage" and tab.is_visible("In the original season")
  scrub(tab, 30000)
  expect tab.is_visible("In the original season")
  tab.visit("/#29999/shop-3/30000.reload.shop-3")
  expect standing(tab) == "27 days left, Straggling"
  tab.click("Close")
  expect not tab.is_visible("In the original season") and tab.count(css("#log mark")) == 0
}
