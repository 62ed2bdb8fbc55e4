import test_tabs { css, wait }
import ../calendar { april }
import ../season
import ./driving { owl, reload, standing, today, use_long_frames }
import ./screens { Screen, open_screen }

with test_tabs

// A card's name, days and buttons.
const card_top = ".inspector :is(h2, [aria-label=Close], .standing, .try-buttons button)"

fn scroll_card(screen: Screen, pixels: F64) { screen.tab.scroll_by(css(".inspector"), 0.0, pixels) }

fn scroll_card_to_foot(screen: Screen) {
  scroll_card(screen, 400.0)
  expect not screen.card_shows(".inspector h2")
}

fn chapter_place(screen: Screen) -> Text {
  (chapter, stage) = (screen.box(".narrator"), screen.box(".stage"))
  if chapter.x == stage.x and chapter.y >= stage.y + stage.height { return "under the stage" }
  if chapter.y == stage.y and chapter.x >= stage.x + stage.width { return "beside the stage" }
  "somewhere else"
}

test "on a phone, a chosen server, its card and the controls are all in sight together" {
  (width, is_linked) = (each(320, 390), each(false, true))
  address = if is_linked { "/#69120/shop-3" } else { "/#69120" }
  screen = open_screen(width, 740, address, has_touch: true)
  if not is_linked { screen.tab.tap("Show me") }
  (chosen, card) = (screen.tab.bounding_box(owl("shop-3")), screen.box(".inspector"))
  expect 0.0 <= chosen.y and chosen.y + chosen.height <= card.y
  expect card.y + card.height <= screen.box(".transport").y
  expect screen.box(".today time").y >= 0.0
  expect not screen.tab.overflows_horizontally(css("html"))
}

test "on a short phone, shop-3 is clear of its card, whose steps can all be read" {
  (width, height) = each((375, 560), (667, 375))
  screen = open_screen(width, height, "/#69500/shop-3")
  screen.expect_in_sight("[data-server=shop-3] svg", ".transport, .inspector")
  for number in 1..=3 {
    step = ".check:nth-child({number})"
    if not screen.card_shows(step) {
      scroll_card(screen, screen.box(step).y - screen.box(".inspector").y - 10.0)
    }

    expect screen.card_shows(step)
    screen.expect_in_sight("[data-server=shop-3] svg", ".transport, .inspector")
  }
}

// At this moment there are owls on both levels, and the cards are at their longest.
test "on any phone, whichever owl a link names is in sight with its card" {
  set_time_limit(120s)
  (width, height) = each((375, 560), (667, 375), (320, 740), (812, 375), (844, 390))
  screen = open_screen(width, height, "/#{april(9, 21)}/cdn-2")
  screen.expect_owl_and_card()
  for name in season.scripts.flat_map(script => script.servers) {
    screen.tab.visit("/#{april(9, 21)}/{name}")
    screen.expect_owl_and_card()
  }
}

test "on a short phone, a tap or Show me brings the owl into sight from either direction" {
  set_time_limit(120s)
  (width, height) = each((375, 560), (667, 375))
  screen = open_screen(width, height, "/#69500")
  for pressed in ["Show me", owl("web-1"), owl("cdn-4"), owl("shop-3"), "Show me"] {
    screen.tab.click(pressed)
    screen.expect_owl_and_card()
    screen.tab.click("Close")
  }
}

test "an owl stays in sight as the phone is turned, and as its card is scrolled past the end" {
  var screen = open_screen(375, 560, "/#69500/shop-3")
  screen.resize(667, 375)
  screen.expect_owl_and_card()
  for _ in 0..2 { scroll_card(screen, 200.0) }
  expect screen.card_shows(".inspector dl")
  screen.expect_owl_and_card()
}

test "on a phone, the last try's line can be read under the buttons, with its owl in sight" {
  set_time_limit(120s)
  (width, height) = each((375, 560), (667, 375), (320, 740))
  screen = open_screen(width, height, "/#50000/cdn-2")
  reload(screen.tab)
  screen.expect_owl_and_card()

  line = ".last-try p"
  if not screen.card_shows(line) { scroll_card(screen, 60.0) }
  buttons = screen.box(".try-buttons")
  expect screen.card_shows(line) and screen.box(line).y == buttons.y + buttons.height + 4.0
  screen.expect_owl_and_card()
}

test "on a phone, an owl stays in sight as her reload moves it, and as that's removed" {
  set_time_limit(120s)
  (width, height) = each((375, 560), (667, 375), (320, 740))
  screen = open_screen(width, height, "/#50000/cdn-2", has_touch: true)
  tab = screen.tab
  use_long_frames(tab)
  expect screen.card_shows(".try-buttons") and not tab.overflows_horizontally(css(".inspector"))
  for pressed in ["Fix the cause", "Reload now"] { tab.tap(pressed) }
  wait(2s)
  expect standing(tab) == "84 days left, Up to date"
  screen.expect_owl_and_card()
  for pressed in [css(".inspector .opener"), "Remove all"] { tab.tap(pressed) }
  screen.expect_owl_and_card()
}

test "in a short, wide window, a card's name, days and buttons are in sight with its owl" {
  set_time_limit(120s)
  (width, height) = each((901, 430), (932, 430), (960, 540), (1024, 430))
  screen = open_screen(width, height, "/#80640")
  tab = screen.tab
  tab.click("Show me")
  expect tab.has_text(css(".inspector h2"), "cdn-4")
  expect standing(tab) == "3 days left, Under a week left"
  screen.expect_owl_and_card(parts: card_top)
  tab.click("Copy now")
  reload(tab)
  expect standing(tab) == "62 days left, Up to date"
  screen.expect_owl_and_card(parts: card_top)
  for name in ["web-1", "shop-3"] {
    open_screen(width, height, "/#50000/{name}").expect_owl_and_card(parts: card_top)
  }
}

test "in a wide window up to 600 high, the chapter goes under the stage while a card is open" {
  screen = open_screen(960, 600, "/#80640/cdn-4")
  expect chapter_place(screen) == "under the stage"
  screen.tab.click("Close")
  expect chapter_place(screen) == "beside the stage"
  taller = open_screen(960, 601, "/#80640/cdn-4")
  expect taller.tab.count(css(".inspector")) == 1 and chapter_place(taller) == "beside the stage"
}

test "another server's card opens at its top, though the last one was scrolled to its foot" {
  set_time_limit(120s)
  screen = open_screen(667, 375, "/#50000/cdn-2")
  tab = screen.tab
  reload(tab)
  scroll_card_to_foot(screen)
  tab.click(owl("cdn-4"))
  expect tab.has_text(css(".inspector h2"), "cdn-4")
  expect standing(tab) == "24 days left, Straggling"
  screen.expect_owl_and_card(parts: card_top)
  scroll_card_to_foot(screen)
  tab.visit("/#69500/shop-3")
  expect tab.has_text(css(".inspector h2"), "shop-3") and standing(tab) == "Expired, Down"
  screen.expect_owl_and_card(parts: card_top)
}

test "one server's card keeps its scroll as the time changes, even in a hop" {
  (width, height, scroller) = each((667, 375, ".inspector"), (1024, 720, ".findings"))
  screen = open_screen(width, height, "/#50000/cdn-2/50000.reload.cdn-2")
  tab = screen.tab
  unscrolled = screen.box(".inspector ol").y
  tab.scroll_by(css(scroller), 0.0, 10.0)
  for key in ["right", "shift+left"] { tab.press(key) }
  expect today(tab) == "Mon Apr 5, 16:20" and screen.box(".inspector ol").y == unscrolled - 10.0
  reload(tab)
  expect today(tab) == "Mon Apr 5, 22:20" and screen.box(".inspector ol").y == unscrolled - 10.0
}
