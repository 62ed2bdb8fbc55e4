import test_tabs { BrowserTab, css, open_blank_tab }
import ../calendar { march }
import ./driving { hours_shown, open_at, owl, scrub, today }

with test_tabs

// How far along the ruler today's line is.
fn line_x(tab: BrowserTab) -> F64 {
  line = tab.bounding_box(css(".today"))
  line.x + line.width / 2.0 - tab.bounding_box(css(".ruler")).x
}

test "today's line follows a drag along the ruler, as far as the season goes" {
  tab = open_at(0)
  tab.resize(1440, 900)
  tab.point_at(css(".ruler"), 400.0, 40.0)
  expect today(tab) == "Mon Mar 1, 00:00"
  tab.pointer_down()
  expect (line_x(tab) - 400.0).abs() < 1.0
  tab.point_at(css(".ruler"), 900.0, 40.0)
  tab.pointer_up()
  tab.point_at(css(".ruler"), 300.0, 40.0)
  expect today(tab) == "Sat May 1, 00:00"
}

test "a finger picks up the flag or its line without a jump, and a panning stage doesn't run away" {
  tab = open_blank_tab()
  tab.add_touch_screen()
  tab.resize(390, 800)
  tab.visit("/")
  scrub(tab, march(10, 12))
  (handle, x, y) = each((css(".today time"), 112.0, 12.0), (css(".ruler"), line_x(tab), 44.0))
  tab.finger_down(handle, x, y)
  expect today(tab) == "Wed Mar 10, 12:00"
  for moved in [28.0, 56.0] { tab.finger_move(handle, x + moved, y) }
  expect today(tab) == "Sat Mar 20, 12:00"

  tab.cancel_touch()
  tab.point_at(handle, 20.0, y)
  expect today(tab) == "Sat Mar 20, 12:00"
}

test "a date's mark is where today's line stands at the start of that day" {
  tab = open_at(march(15, 0))
  mark = tab.bounding_box(css(".ruler span", text: "Mar 15"))
  expect (mark.x - tab.bounding_box(css(".ruler")).x - line_x(tab)).abs() < 0.5
}

test "the flag can still be dragged once the ruler has scrolled out of sight" {
  tab = open_at(march(10, 12))
  tab.resize(390, 740)
  tab.click(owl("cdn-4"))
  expect tab.bounding_box(css(".ruler")).y < -50.0
  tab.point_at(css(".today time"), 70.0, 12.0)
  tab.pointer_down()
  tab.point_at(css(".today time"), 126.0, 12.0)
  expect today(tab) == "Sat Mar 20, 12:00"
}

test "any part of the flag is a handle, on any screen and however the page is scrolled" {
  tab = open_at(march(2, 0))
  tab.resize(each(390, 1280), 450)
  tab.focus(owl(each("web-1", "cdn-4")))
  flag = css(".today time")
  for x in [8.0, 72.0, 136.0] {
    (before, hours) = (today(tab), hours_shown(tab))
    tab.point_at(flag, x, 12.0)
    tab.pointer_down()
    expect today(tab) == before
    tab.point_at(flag, x + 20.0, 12.0)
    expect hours_shown(tab) > hours

    dropped = today(tab)
    tab.pointer_up()
    tab.point_at(flag, 40.0, 12.0)
    expect today(tab) == dropped
  }
}
