import test_tabs { css, open_tab, wait }
import ./driving { copy_link, marks, owl, reload, scrub, standing, start, today }

with test_tabs

test "a reload alone doesn't save cdn-4" {
  tab = open_tab("/#80640/cdn-4")
  reload(tab)
  expect today(tab) == "Mon Apr 26, 06:00" and tab.is_visible("Play")
  expect standing(tab) == "2 days left, Under a week left" and tab.count(css(".is-airborne")) == 0
  tab.click("Close")
  expect tab.texts(css("#log li:has(mark) b")) == ["cdn-4 reloaded the old file"]
  tab.visit("/#85139//80640.reload.cdn-4")
  expect tab.texts(css(".totals dd"))[3] == "0"
  scrub(tab, 85140)
  expect tab.texts(css(".totals dd"))[3] == "1" and tab.has_text(css(".narrator"), "cdn-4 is down.")
  scrub(tab, 87840)
  expect tab.texts(css(".site-4 .ending")) == ["down for 45 h"]
}

test "a copy and then a reload do, but not the other way round" {
  tab = open_tab("/#80640/cdn-4")
  tab.click("Copy now")
  wait(1s)
  expect today(tab) == "Mon Apr 26, 00:00" and standing(tab) == "3 days left, Under a week left"
  expect marks(tab) == ["Done", "Done", "Due now"]
  reload(tab)
  expect standing(tab) == "62 days left, Up to date"
  expect tab.texts(css(".totals dd, .site-4 .renewal")) == ["5", "5", "0", "0", "Finished Apr 26"]
  expect copy_link(tab) == "81000/cdn-4/80640.copy.cdn-4,80640.reload.cdn-4"
  scrub(tab, 85140)
  expect tab.has_text(css(".narrator"), "cdn-4 was saved.")
  tab.visit("/#85140/cdn-4/80640.reload.cdn-4,80640.copy.cdn-4")
  expect standing(tab) == "Expired, Down" and marks(tab) == ["Done", "Done", "Missed"]
}

test "mx-2's copy fails until its cause is fixed, and then Tomas's reload moves it" {
  tab = open_tab("/#20000/mx-2")
  tab.click("Copy now")
  expect tab.texts(css(".is-failed small")) == ["Sun Mar 14, 21:20. Its disk was full."]
  tab.press_in("Fix the cause", "enter")
  expect marks(tab) == ["Done", "Failed", "Not yet"]
  expect not tab.is_visible("Fix the cause") and tab.is_focused("Copy now")
  tab.press("space")
  expect marks(tab) == ["Done", "Done", "Due now"] and today(tab) == "Sun Mar 14, 21:20"
  scrub(tab, 49560)
  expect tab.texts(css(".site-2 .renewal")) == ["Finished Apr 4"]
}

test "an earlier fix changes what came of a later reload" {
  tab = open_tab("/#50000/cdn-2/50000.reload.cdn-2")
  expect tab.texts(css(".is-failed small"))
    == ["Sun Apr 4, 17:20. Its config was missing a semicolon."]
  expect standing(tab) == "24 days left, Straggling"
  tab.press("left")
  tab.click("Fix the cause")
  expect tab.is_focused("Reload now")
  tab.press("right")
  expect standing(tab) == "84 days left, Up to date"
  expect tab.texts(css(".site-4 .renewal")) == ["Unfinished: 3 of 4 moved"]
  expect copy_link(tab) == "50000/cdn-2/48560.fix.cdn-2,50000.reload.cdn-2"
}

test "all season, only mx-2 and cdn-2 ever have a cause to fix" {
  var names = Set<Text>()
  for script in season.scripts {
    for done in 0..=script.events.size {
      for seat, name in script.servers {
        if causes.needs_fix(script.events[..done], seat) { _ = names.add(name) }
      }
    }
  }

  expect names.size == 2 and names.has("mx-2") and names.has("cdn-2")
  tab = open_tab("/#50000/{each("shop-3", "cdn-4")}")
  expect tab.texts(css(".try-buttons button")) == ["Copy now", "Reload now"]
}

test "a try pauses a replay that's playing, at the minute showing" {
  (label, link) = each(
    ("Copy now", "20000/mx-2/20000.copy.mx-2"),
    ("Fix the cause", "20000/mx-2/20000.fix.mx-2"),
    ("Reload now", "20360/mx-2/20000.reload.mx-2"),
  )
  tab = open_tab("/#20000/mx-2")
  start(tab, "Play")
  tab.click(label)
  wait(3s)
  expect tab.is_visible("Play") and copy_link(tab) == link
}

test "a reload's six hours run through a chapter's start, but not past the season's end" {
  (from, to) = each((80600, 80960), (87800, 87840), (87840, 87840))
  tab = open_tab("/#{from}/cdn-4")
  tab.click("Pause at each chapter")
  reload(tab)
  expect copy_link(tab) == "{to}/cdn-4/{from}.reload.cdn-4"
}

test "playing goes on as usual after a hop, even one that was cut short" {
  tab = open_tab("/#20000/web-1")
  start(tab, "Reload now")
  if each(false, true) { wait(3s) } else { tab.click(owl("web-2")) }
  tab.click("Play")
  wait(3s)
  expect tab.is_visible("Pause")
}

test "a try over the limit is refused with one message, and changes nothing" {
  link = "69500/shop-3/30000.reload.shop-3{",30000.reload.shop-3".repeat(19)}"
  tab = open_tab("/#{link}")
  tab.click("Copy now")
  reload(tab)
  expect tab.count(css(".toast")) == 1 and tab.has_text(css(".toast"), "20 tries is the limit.")
  expect copy_link(tab) == link
}
