import test_tabs { css, open_tab }
import ../calendar { march }
import ./driving { open_at, scrub, today }

with test_tabs

test "the log merges the sites' events, latest first, and marks the trouble" {
  tab = open_at(march(13, 11))
  expect tab.count(css("#log li")) == 19
  expect tab.texts(css(".log b"))[..8] == [
    "Renewal attempted",
    "mx-3 reloaded and moved",
    "mx-2 reloaded the old file",
    "mx-1 reloaded and moved",
    "File copied to mx-3",
    "Copy to mx-2 failed",
    "File copied to mx-1",
    "New certificate issued, good to Jun 9",
  ]
  expect tab.texts(css(".log .is-trouble small")) == [
    "mail.jam.example · Fri Mar 12, 14:00",
    "mail.jam.example · Thu Mar 11, 20:00",
    "api.jam.example · Sun Mar 7, 03:00",
  ]
}

test "a line of the log goes back to its event, once the owl has landed" {
  tab = open_at(march(30, 0))
  tab.click(css(".log b", text: "web-2 reloaded and moved"))
  expect today(tab) == "Wed Mar 3, 20:00" and tab.count(css(".is-airborne")) == 0
  expect tab.texts(css(".log b"))[0] == "web-2 reloaded and moved"
}

test "stepping goes through the events, and back to the start" {
  tab = open_at(0)
  for time in ["Tue Mar 2, 02:00", "Tue Mar 2, 15:00", "Tue Mar 2, 18:00", "Wed Mar 3, 12:00"] {
    tab.click("Next event")
    expect today(tab) == time
  }

  for _ in 0..4 { tab.click("Previous event") }
  expect tab.is_disabled("Previous event") and tab.count(css("#log li")) == 0
}

test "a log that was scrolled still shows what has just happened" {
  tab = open_at(march(20, 0))
  tab.resize(1440, 900)
  tab.scroll_by(css("#log"), 0.0, 200.0)
  expect tab.bounding_box(css("#log li:first-child")).y < tab.bounding_box(css("#log")).y
  scrub(tab, march(26, 0))
  expect tab.bounding_box(css("#log li:first-child")).y == tab.bounding_box(css("#log")).y
}

test "the log marks her tries, and has them after the season's events in the order made" {
  tab = open_tab("/#15600//15600.reload.cdn-1,15600.fix.mx-2,15600.copy.web-1,15600.fix.mx-2")
  lines: List<Text> = [
    "Nothing to fix on mx-2",
    "File copied to web-1",
    "Cause fixed on mx-2",
    "cdn-1 reloaded, with nothing new",
    "File copied to mx-3",
  ]
  expect tab.texts(css("#log b"))[..5] == lines
  expect tab.texts(css("#log li:has(mark) b")) == lines[..4]
}

test "the season's own reload still happens, and is logged by what it now does" {
  tab = open_tab("/#80640//30000.reload.shop-3")
  expect tab.texts(css("#log li:first-child :is(b, small)"))
    == ["shop-3 reloaded, with nothing new", "shop.jam.example · Mon Apr 19, 09:00"]
}

test "stepping stops at her tries too, in both directions" {
  tab = open_tab("/#80640//82080.fix.cdn-4,82140.copy.cdn-4,82200.reload.cdn-4")
  stops = ["Tue Apr 27, 00:00", "Tue Apr 27, 01:00", "Tue Apr 27, 08:00", "Sat May 1, 00:00"]
  for time in stops {
    tab.click("Next event")
    expect today(tab) == time
  }

  for time in reverse stops[..3] {
    tab.click("Previous event")
    expect today(tab) == time
  }
}

test "stepping stops at Your turn, in both directions, by the buttons and by their keys" {
  tab = open_tab("/#71460")
  uses_keys = each(false, true)
  for (button, shortcut, time, chapter) in [
    ("Next event", ".", "Mon Apr 26, 00:00", "Your turn"),
    ("Next event", ".", "Sat May 1, 00:00", "Thursday: down"),
    ("Previous event", ",", "Mon Apr 26, 00:00", "Your turn"),
    ("Previous event", ",", "Mon Apr 19, 15:00", "One reload"),
  ] {
    if uses_keys { tab.press(shortcut) } else { tab.click(button) }
    expect today(tab) == time and tab.texts(css(".narrator h2")) == [chapter]
  }
}
