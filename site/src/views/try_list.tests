import test_tabs { BrowserTab, css, open_tab }
import ./driving { copy_link, open_sized, scrub, today, twenty_tries }
import ./screens { is_within, open_screen }

with test_tabs

fn reports(tab: BrowserTab) -> List<Text> { tab.texts(css(".try p")) }

test "the list compares the shop with her reload and without" {
  tab = open_tab("/#80640/shop-3/30000.reload.shop-3")
  tab.click("Your tries")
  expect tab.texts(css(".comparison thead th")) == ["Site", "With your tries", "Without"]
  expect tab.texts(css(".comparison :is(.host, p)"))
    == ["shop", "Finished Mar 21", "Never down", "Finished Apr 19", "Down for 35 h"]
}

test "a try that's still ahead is listed, by time, and gets its outcome as the time moves" {
  tab = open_tab("/#29999/shop-3/30000.reload.shop-3,60.fix.web-1")
  tab.click("Your tries")
  expect tab.texts(css(".try :is(b, small)"))
    == ["Fix the cause on web-1", "Mon Mar 1, 01:00", "Reload shop-3", "Sun Mar 21, 20:00"]
  expect reports(tab) == ["Nothing to fix on web-1.", "Still ahead."]
  tab.press("shift+right")
  expect today(tab) == "Sun Mar 21, 20:59" and reports(tab)[1] == "shop-3 reloaded and moved."
}

test "removing a fix makes the copy after it fail" {
  tab = open_tab("/#20000/mx-2/20000.copy.mx-2,20000.fix.mx-2,20000.copy.mx-2")
  tab.click("Your tries")
  failed = "Copy to mx-2 failed. Its disk was full."
  expect reports(tab) == [failed, "Cause fixed on mx-2.", "File copied to mx-2."]
  tab.click("Remove try 2: Fix the cause on mx-2")
  expect reports(tab) == [failed, failed]
  tab.click("Close your tries")
  scrub(tab, 60000)
  expect tab.texts(css(".site-2 .renewal")) == ["Finished Apr 9"]
}

test "by keyboard, the focus stays in the list until it's empty, and then the list closes" {
  tab = open_tab("/#20000/mx-2/5.copy.mx-1,6.copy.mx-2,7.copy.mx-3")
  tab.press_in("Your tries", "enter")
  tab.press_in("Remove try 2: Copy to mx-2", "space")
  expect tab.is_focused("Remove try 2: Copy to mx-3")
  tab.press("enter")
  expect tab.is_focused("Remove try 1: Copy to mx-1")
  tab.press("enter")
  expect tab.is_focused("Your tries") and copy_link(tab) == "20000/mx-2"
}

test "K works in the list, and Escape closes it and not the card" {
  tab = open_tab("/#20000/mx-2")
  tab.click("Your tries")
  expect tab.has_text(css(".try-list"), "You haven't tried anything yet.")
  tab.press("k")
  expect tab.texts(css(".play")) == ["Pause"]
  tab.press("escape")
  expect tab.count(css(".try-list")) == 0 and tab.count(css(".inspector")) == 1
}

test "a refusal leads to the list, and goes once there's room" {
  tab = open_tab("/#20000/mx-2/5.copy.mx-1{",5.copy.mx-1".repeat(19)}")
  tab.click("Copy now")
  tab.click(each("See them", "Your tries"))
  tab.click("Remove all")
  expect tab.count(css(".toast, .try-list")) == 0
  tab.click("Copy now")
  expect copy_link(tab) == "20000/mx-2/20000.copy.mx-2"
}

test "each of twenty tries can be reached and removed, which leaves the page as its link has it" {
  set_time_limit(120s)
  (width, height, opener) = each((1024, 720, ".masthead"), (375, 560, ".inspector"))
  screen = open_screen(width, height, "/#69500/shop-3/{twenty_tries}")
  tab = screen.tab
  screen.expect_in_sight("{opener} .opener", ".transport")
  tab.click(css("{opener} .opener"))
  expect is_within(screen.box(".comparison thead"), screen.box(".try-list"))
  if each(false, true) {
    tab.click("Remove all")
  } else {
    for number in reverse 0..20 { tab.click(css("#remove-try-{number}")) }
  }

  everything = css(".masthead *, main *, .transport *, dialog")
  (words, boxes) = (tab.texts(css(".page")), tab.bounding_boxes(everything))
  linked = open_sized(width, height, "/#69500/shop-3")
  expect words == linked.texts(css(".page")) and boxes == linked.bounding_boxes(everything)
}
