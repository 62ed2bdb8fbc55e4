import test_tabs { BrowserTab, css }
import ./calendar { march }
import ./views/driving { open_at, open_sized, owl, today }

with test_tabs

test "each key moves the time as the guide says" {
  tab = open_at(march(10, 0))
  steps = [
    ("right", "Thu Mar 11, 00:00"),
    ("shift+right", "Thu Mar 11, 01:00"),
    (".", "Thu Mar 11, 04:00"),
    ("n", "Sat Mar 13, 04:00"),
    (",", "Fri Mar 12, 20:00"),
    ("left", "Thu Mar 11, 20:00"),
    ("shift+left", "Thu Mar 11, 19:00"),
    ("p", "Sun Mar 7, 03:00"),
  ]
  for (key, time) in steps {
    tab.press(key)
    expect today(tab) == time
  }
}

test "the keys stop at the season's ends, and N does nothing in the last chapter" {
  tab = open_sized(1280, 720, "/#30")
  tab.press("left")
  expect today(tab) == "Mon Mar 1, 00:00"
  tab.visit("/#87000")
  for (key, time) in [
    ("n", "Fri Apr 30, 10:00"), ("right", "Sat May 1, 00:00"), ("p", "Thu Apr 29, 03:00"),
  ] {
    tab.press(key)
    expect today(tab) == time
  }
}

test "Space plays, unless it's pressing an owl, whose card Escape closes" {
  tab = open_at(march(10, 0))
  tab.press("space")
  expect tab.is_visible("Pause")
  tab.press_in(owl("mx-2"), "space")
  expect tab.count(css(".inspector")) == 1
  tab.press("escape")
  expect tab.count(css(".inspector")) == 0
}

test "the guide pauses the replay, and keeps its keys from it" {
  tab = open_at(march(10, 0))
  tab.click("Play")
  tab.click("Guide")
  paused_at = today(tab)
  tab.press("n")
  expect tab.is_visible("Forward a day")
  tab.click("Close the guide")
  expect not tab.is_visible("Forward a day") and tab.is_visible("Play") and today(tab) == paused_at
}

fn is_playing(tab: BrowserTab) -> Bool { tab.texts(css(".play")) == ["Pause"] }

test "K pauses and plays after a click on a speed or an owl" {
  tab = open_at(0)
  tab.click("Play")
  tab.click("2×")
  tab.press("k")
  expect not is_playing(tab)
  tab.press("k")
  expect is_playing(tab) and tab.texts(css(".segmented [aria-pressed=true]")) == ["2×"]
  tab.click(owl("mx-2"))
  expect not is_playing(tab)
  tab.press("k")
  expect is_playing(tab) and tab.count(css(".inspector")) == 1
}

test "K plays and pauses from every control that Tab reaches" {
  set_time_limit(120s)
  tab = open_at(march(2, 15))
  tab.click("Show me")
  tab.focus("Guide")
  loop {
    for should_play in [true, false] {
      tab.press("k")
      expect is_playing(tab) == should_play
    }

    if tab.is_focused("4×") { break }
    tab.press("tab")
  }
}

test "K works after a press has disabled or removed the control that had the focus" {
  tab = open_at(march(2, 15))
  tab.click(each("Previous chapter", "Show me"))
  tab.press("p")
  expect tab.is_disabled("Previous chapter") and not tab.is_visible("Show me")
  tab.press("k")
  expect is_playing(tab)
}

test "holding K counts once" {
  tab = open_at(0)
  tab.key_down("k")
  for _ in 0..3 {
    tab.key_repeat("k")
    expect is_playing(tab)
  }

  tab.key_up("k")
  expect is_playing(tab)
}

test "the guide lists K, which does nothing until the guide is closed" {
  tab = open_at(0)
  tab.click("Guide")
  expect tab.is_visible("Play or pause from any control") and tab.texts(css("kbd")).has("K")
  if each(false, true) { tab.click(css(".guide h2")) }
  tab.press("k")
  tab.click("Close the guide")
  expect not is_playing(tab)
  tab.press("k")
  expect is_playing(tab)
}
