import test_tabs { BrowserTab, css, open_tab, wait }
import ../calendar { april, march }
import ./driving { hours_shown, open_at, scrub, start, today }

with test_tabs

fn hours_in_a_second(tab: BrowserTab) -> Int {
  before = hours_shown(tab)
  wait(1s)
  hours_shown(tab) - before
}

fn play(tab: BrowserTab) {
  start(tab, "Play")
  wait(600ms)
}

test "the season plays at the chosen speed, and holds still when it's paused" {
  tab = open_at(0)
  play(tab)
  expect hours_in_a_second(tab) == 18
  for (label, hours) in [("½×", 9), ("2×", 36), ("4×", 72)] {
    tab.click(label)
    expect hours_in_a_second(tab) == hours
  }

  tab.click("Pause")
  expect hours_in_a_second(tab) == 0
}

test "a server's last day and its rescue play in slow motion" {
  tab = open_at(each(april(16, 22), april(19, 5)))
  play(tab)
  expect tab.is_visible("Slow motion") and hours_in_a_second(tab) == 6
  scrub(tab, april(19, 15))
  play(tab)
  expect not tab.is_visible("Slow motion") and hours_in_a_second(tab) == 18
}

test "there's no slow motion for an outage that she has prevented" {
  tab = open_tab("/#{april(17, 12)}//30000.reload.shop-3")
  play(tab)
  expect not tab.is_visible("Slow motion") and hours_in_a_second(tab) == 18
}

test "scrubbing takes over from playing" {
  tab = open_at(0)
  play(tab)
  scrub(tab, march(20, 5))
  wait(1s)
  expect today(tab) == "Sat Mar 20, 05:00" and tab.is_visible("Play")
}

test "playing always pauses at Your turn, and can go on from there" {
  tab = open_at(april(25, 12))
  tab.click(each("1×", "4×"))
  if each(false, true) { tab.click("Pause at each chapter") }
  play(tab)
  wait(2s)
  expect today(tab) == "Mon Apr 26, 00:00" and tab.texts(css(".narrator h2")) == ["Your turn"]
  play(tab)
  expect hours_shown(tab) > 1344 and tab.is_visible("Pause")
}

test "the replay stops at the end, and can start again" {
  tab = open_at(april(30, 12))
  play(tab)
  wait(2s)
  expect today(tab) == "Sat May 1, 00:00"
  tab.click("Replay")
  expect hours_shown(tab) < 24 and tab.is_visible("Pause")
}

test "time in a hidden tab isn't made up afterward" {
  tab = open_at(0)
  play(tab)
  tab.hide()
  before = hours_shown(tab)
  wait(1m)
  tab.show()
  wait(500ms)

  // That's 9 hours for the half second, and at most one frame's 4½ for the hidden minute.
  expect 9 <= hours_shown(tab) - before <= 14
}

test "the replay doesn't run on while the slider's thumb is held" {
  tab = open_at(0)
  start(tab, "Play")
  slider = css(".scrubber input")
  tab.point_at(slider, 8.0, tab.bounding_box(slider).height / 2.0)
  tab.pointer_down()
  expect hours_in_a_second(tab) == 0
}

test "whatever can be dragged to scrub pauses as soon as it's held, and stays paused" {
  tab = open_at(0)
  tab.resize(390, 800)

  // Each is held right where the time already is.
  (handle, x, y) = each(
    (css(".today time"), 72.0, 12.0),
    (css(".ruler"), tab.bounding_box(css(".ruler")).width / 2.0, 44.0),
    (css(".scrubber input"), 8.0, 8.0),
  )
  start(tab, "Play")
  tab.point_at(handle, x, y)
  expect tab.texts(css(".play")) == ["Pause"]
  tab.pointer_down()
  expect tab.texts(css(".play")) == ["Play"]
  tab.pointer_up()
  expect hours_in_a_second(tab) == 0
}
