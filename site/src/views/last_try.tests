import test_tabs { BrowserTab, css, open_tab, wait }
import ./driving { copy_link, marks, open_sized, owl, reload, scrub, standing, start, today }

with test_tabs

// The line's words, after "Red: " if it's red. It's empty if there's no line.
fn line(tab: BrowserTab) -> Text {
  color = if tab.count(css(".last-try .is-trouble")) > 0 { "Red: " } else { "" }
  color + tab.texts(css(".last-try p")).join(" | ")
}

test "a copy that changes nothing else on shop-3's card gets its line" {
  tab = open_tab("/#69500/shop-3")
  expect line(tab) == ""
  tab.click("Copy now")
  expect line(tab) == "Your last try, Sun Apr 18, 06:20: File copied to shop-3."
  expect standing(tab) == "Expired, Down" and marks(tab) == ["Done", "Done", "Missed"]
}

test "each try on mx-2 replaces the line, which is red for the one that fails" {
  tab = open_tab("/#20000/mx-2")
  tab.click("Copy now")
  expect line(tab)
    == "Red: Your last try, Sun Mar 14, 21:20: Copy to mx-2 failed. Its disk was full."
  tab.click("Fix the cause")
  expect line(tab) == "Your last try, Sun Mar 14, 21:20: Cause fixed on mx-2."
  tab.click("Copy now")
  expect line(tab) == "Your last try, Sun Mar 14, 21:20: File copied to mx-2."
}

test "a reload's line has the time of the try, during the hop and after it" {
  tab = open_tab("/#80640/cdn-4")
  useless = "Red: Your last try, Mon Apr 26, 00:00: cdn-4 reloaded the old file."
  start(tab, "Reload now")
  expect line(tab) == useless
  wait(250ms)
  expect today(tab) == "Mon Apr 26, 04:30" and line(tab) == useless
  wait(3s)
  expect tab.is_visible("Play") and line(tab) == useless
  tab.click("Copy now")
  reload(tab)
  expect today(tab) == "Mon Apr 26, 12:00"
  expect line(tab) == "Your last try, Mon Apr 26, 06:00: cdn-4 reloaded and moved."
}

test "the line stays with its own server, and outlasts the season's own events" {
  tab = open_tab("/#50000/cdn-2")
  failed = "Red: Your last try, Sun Apr 4, 17:20: cdn-2 failed to reload. "
    + "Its config was missing a semicolon."
  reload(tab)
  expect line(tab) == failed
  tab.click(owl("cdn-4"))
  expect line(tab) == ""
  for pressed in ["Close", owl("cdn-2")] { tab.click(pressed) }
  expect line(tab) == failed
  for _ in 0..10 { tab.press("right") }
  expect standing(tab) == "74 days left, Up to date" and line(tab) == failed
}

test "a later try on another server doesn't replace it, whether in that site or in that seat" {
  tab = open_tab("/#20000/mx-2/19000.fix.mx-2,20000.copy.mx-1,20000.copy.web-2")
  expect line(tab) == "Your last try, Sun Mar 14, 04:40: Cause fixed on mx-2."
  tab.click(owl("api-2"))
  expect line(tab) == ""
}

test "the line and Your tries agree on what came of each try, across sites in one minute" {
  tried = "50000.reload.cdn-2,50000.copy.mx-2,50000.reload.web-1,50000.reload.mx-2,50001.copy.cdn-4"
  tab = open_sized(1280, 720, "/#50000/mx-2/{tried}")
  expect line(tab) == "Red: Your last try, Sun Apr 4, 17:20: mx-2 reloaded the old file."
  tab.click("Your tries")
  listed: List<Text> = [
    "cdn-2 failed to reload. Its config was missing a semicolon.",
    "Copy to mx-2 failed. Its disk was full.",
    "web-1 reloaded, with nothing new.",
    "mx-2 reloaded the old file.",
    "Still ahead.",
  ]
  expect tab.texts(css(".try p")) == listed
  expect tab.texts(css(".try.is-trouble p")) == [0, 1, 3].map(number => listed[number])
}

test "a refused try doesn't replace it" {
  tab = open_tab("/#20000/web-1")
  for _ in 0..20 { tab.click("Copy now") }
  reload(tab)
  expect tab.has_text(css(".toast"), "20 tries is the limit.")
  expect line(tab) == "Your last try, Sun Mar 14, 21:20: File copied to web-1."
}

test "a try that's still ahead keeps its line, with no outcome" {
  tab = open_tab("/#19999/mx-2/20000.copy.mx-2")
  expect line(tab) == "Your last try, Sun Mar 14, 21:20: Still ahead."
}

test "tries that are made out of order each get the line at once, and then read as their link does" {
  tab = open_tab("/#50000/cdn-2/50000.reload.cdn-2")
  tab.press("left")
  tab.click("Fix the cause")
  expect line(tab) == "Your last try, Sat Apr 3, 17:20: Cause fixed on cdn-2."
  tab.press("right")
  expect line(tab) == "Your last try, Sun Apr 4, 17:20: cdn-2 reloaded and moved."
  link = copy_link(tab) else panic("no link was copied")
  expect line(open_tab("/#{link}")) == line(tab)
}

test "the line is as if a removed try had never been made" {
  tab = open_tab("/#20000/mx-2/18000.reload.mx-2,20000.fix.mx-2,20000.copy.mx-2")
  tab.click("Your tries")
  tab.click("Remove try 2: Fix the cause on mx-2")
  expect line(tab)
    == "Red: Your last try, Sun Mar 14, 21:20: Copy to mx-2 failed. Its disk was full."
  tab.click("Remove try 2: Copy to mx-2")
  expect line(tab) == "Red: Your last try, Sat Mar 13, 12:00: mx-2 reloaded the old file."
  tab.click("Remove all")
  expect line(tab) == ""
}

test "the line comes into a status that a screen reader is already following" {
  tab = open_tab("/#69500/shop-3")
  expect tab.attribute(css(".last-try"), "role") == "status"
  tab.click("Copy now")
  expect tab.has_text(css(".last-try[role=status]"), "File copied to shop-3.")
}
