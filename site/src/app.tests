import test_tabs { BoundingBox, BrowserTab, css, open_blank_tab, open_tab, wait }
import ./calendar { april }
import ./season
import ./views/driving { is_within, open_sized, owl, twenty_tries }

with test_tabs

// Each of `parts` is wholly in the window, and none of `covers` touches it. Both are selectors.
fn expect_in_sight(tab: BrowserTab, width: Int, height: Int, parts: Str, covers: Str) {
  window = BoundingBox { x: 0.0, y: 0.0, width: F64(width), height: F64(height) }
  covered = tab.bounding_boxes(css(covers))
  for part in tab.bounding_boxes(css(parts)) {
    expect is_within(part, window)
    expect covered.filter(cover => cover.overlaps(part)) == []
  }
}

test "the page opens on the first minute, with one ribbon for each site" {
  tab = open_tab("/")
  expect tab.texts(css(".today")) == ["Mon Mar 1, 00:00"]
  expect tab.texts(css(".lane h2"))
    == ["www", "api", "mail", "shop", "cdn"].map(name => "{name}.jam.example")
  expect tab.texts(css(".ribbon")) == [1, 6, 10, 17, 29].map(date => "expires Apr {date}")
}

test "on a projector, the outage and all sixteen owls are in sight" {
  tab = open_sized(1024, 768, each("/#69500", "/#69500/shop-3"))
  expect tab.count(css(".owl")) == 16 and tab.bounding_box(css(".page")).y == 0.0
  expect_in_sight(tab, 1024, 768, ".owl svg", ".transport, .inspector")
}

// The sizes are on both sides of each place where the layout changes.
test "any window from 1024 by 720 up shows the whole replay, with no scrolling" {
  set_time_limit(120s)
  tab = open_sized(1000, 700, each("/", "/#57420/mx-2", "/#69500/shop-3"))
  for width in [1024, 1150, 1151, 1183, 1184, 1250, 1251, 2560] {
    for height in [720, 750, 751, 841, 995] {
      tab.resize(width, height)
      whole = tab.bounding_box(css(".page"))
      expect whole.y == 0.0 and whole.height <= F64(height)
      expect not tab.overflows_horizontally(css("html"))
      expect_in_sight(tab, width, height, ".lane, .owl svg, .narrator", ".transport, .inspector")
    }
  }
}

// An owl's words are a fifth of its width.
test "no window is fitted by making the owls' words smaller" {
  tab = open_tab("/")
  sizes = [
    (375, 560, 44.6), (667, 375, 47.5), (1024, 720, 47.5), (1024, 768, 47.5), (1183, 720, 47.5),
    (1280, 720, 43.6), (1440, 900, 52.7), (1920, 1080, 62.0),
  ]
  for (width, height, least) in sizes {
    tab.resize(width, height)
    expect tab.bounding_boxes(css(".owl svg")).all(drawing => drawing.width >= least)
  }
}

test "on a phone, a chosen server, its card and the controls are all in sight together" {
  tab = open_blank_tab()
  tab.add_touch_screen()
  tab.resize(each(320, 390), 740)
  is_linked = each(false, true)
  tab.visit(if is_linked { "/#69120/shop-3" } else { "/#69120" })
  if not is_linked { tab.tap("Show me") }
  (chosen, card) = (tab.bounding_box(owl("shop-3")), tab.bounding_box(css(".inspector")))
  expect 0.0 <= chosen.y and chosen.y + chosen.height <= card.y
  expect card.y + card.height <= tab.bounding_box(css(".transport")).y
  expect tab.bounding_box(css(".today time")).y >= 0.0
  expect not tab.overflows_horizontally(css("html"))
}

test "on a short phone, shop-3 is clear of its card, whose steps can all be read" {
  (width, height) = each((375, 560), (667, 375))
  tab = open_sized(width, height, "/#69500/shop-3")
  expect_in_sight(tab, width, height, "[data-server=shop-3] svg", ".transport, .inspector")

  card = tab.bounding_box(css(".inspector"))
  for number in 1..=3 {
    step = css(".check:nth-child({number})")
    if not is_within(tab.bounding_box(step), card) {
      tab.scroll_by(css(".inspector"), 0.0, tab.bounding_box(step).y - card.y - 10.0)
    }

    expect is_within(tab.bounding_box(step), card)
    expect_in_sight(tab, width, height, "[data-server=shop-3] svg", ".transport, .inspector")
  }
}

fn expect_owl_and_card(tab: BrowserTab, width: Int, height: Int) {
  chosen = ".owl[aria-pressed=true] svg"
  expect_in_sight(tab, width, height, chosen, ".inspector, .transport, .today time")
  expect_in_sight(tab, width, height, ".inspector", ".transport")
}

// At this moment there are owls on both levels, and the cards are at their longest.
test "on any phone, whichever owl a link names is in sight with its card" {
  set_time_limit(120s)
  (width, height) = each((375, 560), (667, 375), (320, 740), (812, 375), (844, 390))
  tab = open_sized(width, height, "/#{april(9, 21)}/cdn-2")
  expect_owl_and_card(tab, width, height)
  for name in season.scripts.flat_map(script => script.servers) {
    tab.visit("/#{april(9, 21)}/{name}")
    expect_owl_and_card(tab, width, height)
  }
}

test "on a short phone, a tap or Show me brings the owl into sight from either direction" {
  set_time_limit(120s)
  (width, height) = each((375, 560), (667, 375))
  tab = open_sized(width, height, "/#69500")
  for pressed in ["Show me", owl("web-1"), owl("cdn-4"), owl("shop-3"), "Show me"] {
    tab.click(pressed)
    expect_owl_and_card(tab, width, height)
    tab.click("Close")
  }
}

test "an owl stays in sight as the phone is turned, and as its card is scrolled past the end" {
  tab = open_sized(375, 560, "/#69500/shop-3")
  tab.resize(667, 375)
  expect_owl_and_card(tab, 667, 375)
  for _ in 0..2 { tab.scroll_by(css(".inspector"), 0.0, 200.0) }
  expect is_within(tab.bounding_box(css(".inspector dl")), tab.bounding_box(css(".inspector")))
  expect_owl_and_card(tab, 667, 375)
}

fn expect_card_top_and_owl(tab: BrowserTab, width: Int, height: Int) {
  parts = ".inspector :is(h2, [aria-label=Close], .standing, .try-buttons button)"
  card = tab.bounding_box(css(".inspector"))
  expect tab.bounding_boxes(css(parts)).all(part => is_within(part, card))
  expect_in_sight(tab, width, height, parts, ".transport")
  expect_in_sight(tab, width, height, ".owl[aria-pressed=true] svg", ".inspector, .transport")
}

test "in a short, wide window, a card's name, days and buttons are in sight with its owl" {
  set_time_limit(120s)
  (width, height) = each((901, 430), (932, 430), (960, 540), (1024, 430))
  tab = open_sized(width, height, "/#80640")
  tab.click("Show me")
  expect tab.has_text(css(".inspector h2"), "cdn-4")
  expect driving.standing(tab) == "3 days left, Under a week left"
  expect_card_top_and_owl(tab, width, height)
  tab.click("Copy now")
  driving.reload(tab)
  expect driving.standing(tab) == "62 days left, Up to date"
  expect_card_top_and_owl(tab, width, height)
  for name in ["web-1", "shop-3"] {
    expect_card_top_and_owl(open_sized(width, height, "/#50000/{name}"), width, height)
  }
}

test "in a wide window up to 600 high, the chapter goes under the stage while a card is open" {
  tab = open_sized(960, 600, "/#80640/cdn-4")
  expect chapter_place(tab) == "under the stage"
  tab.click("Close")
  expect chapter_place(tab) == "beside the stage"
  taller = open_sized(960, 601, "/#80640/cdn-4")
  expect taller.count(css(".inspector")) == 1 and chapter_place(taller) == "beside the stage"
}

fn chapter_place(tab: BrowserTab) -> Text {
  (chapter, stage) = (tab.bounding_box(css(".narrator")), tab.bounding_box(css(".stage")))
  if chapter.x == stage.x and chapter.y >= stage.y + stage.height { return "under the stage" }
  if chapter.y == stage.y and chapter.x >= stage.x + stage.width { return "beside the stage" }
  "somewhere else"
}

test "another server's card opens at its top, though the last one was scrolled to its foot" {
  set_time_limit(120s)
  tab = open_sized(667, 375, "/#50000/cdn-2")
  driving.reload(tab)
  scroll_card_to_foot(tab)
  tab.click(owl("cdn-4"))
  expect tab.has_text(css(".inspector h2"), "cdn-4")
  expect driving.standing(tab) == "24 days left, Straggling"
  expect_card_top_and_owl(tab, 667, 375)
  scroll_card_to_foot(tab)
  tab.visit("/#69500/shop-3")
  expect tab.has_text(css(".inspector h2"), "shop-3") and driving.standing(tab) == "Expired, Down"
  expect_card_top_and_owl(tab, 667, 375)
}

test "one server's card keeps its scroll as the time changes, even in a hop" {
  (width, height, scroller) = each((667, 375, ".inspector"), (1024, 720, ".findings"))
  tab = open_sized(width, height, "/#50000/cdn-2/50000.reload.cdn-2")
  unscrolled = tab.bounding_box(css(".inspector ol")).y
  tab.scroll_by(css(scroller), 0.0, 10.0)
  for key in ["right", "shift+left"] { tab.press(key) }
  expect driving.today(tab) == "Mon Apr 5, 16:20"
  expect tab.bounding_box(css(".inspector ol")).y == unscrolled - 10.0
  driving.reload(tab)
  expect driving.today(tab) == "Mon Apr 5, 22:20"
  expect tab.bounding_box(css(".inspector ol")).y == unscrolled - 10.0
}

fn scroll_card_to_foot(tab: BrowserTab) {
  tab.scroll_by(css(".inspector"), 0.0, 400.0)
  expect not is_within(tab.bounding_box(css(".inspector h2")), tab.bounding_box(css(".inspector")))
}

test "twenty tries leave the whole replay and a card's buttons in sight on a projector" {
  set_time_limit(120s)
  width = each(1024, 1251)
  tab = open_sized(width, 720, "/")
  for moment in [
    "0/web-1", "19000/mx-2", "50000/cdn-2", "69500/shop-3", "85140/cdn-4", "87840/cdn-4",
  ] {
    tab.visit("/#{moment}/{twenty_tries}")
    (whole, card) = (tab.bounding_box(css(".page")), tab.bounding_box(css(".inspector")))
    expect whole.y == 0.0 and whole.height <= 720.0 and not tab.overflows_horizontally(css("html"))
    expect tab.texts(css(".masthead .opener b")) == ["20"] and tab.count(css(".owl")) == 16
    expect_in_sight(tab, width, 720, ".owl svg, .narrator, .transport", ".inspector")
    expect_in_sight(tab, width, 720, ".inspector", ".transport")
    expect tab.bounding_boxes(css(".try-buttons button")).all(button => is_within(button, card))
    expect is_within(tab.bounding_box(css(".last-try p")), card)
  }
}

// This is the longest line, on one of the longest cards.
test "on a projector, the last try's line is in sight with the rest, and moves no button" {
  tab = open_sized(1024, 720, "/#50000/cdn-2")
  buttons = tab.bounding_boxes(css(".try-buttons button"))
  expect tab.bounding_box(css(".inspector ol")).y == buttons[0].y + buttons[0].height + 4.0
  driving.reload(tab)
  expect tab.bounding_boxes(css(".try-buttons button")) == buttons

  (whole, card) = (tab.bounding_box(css(".page")), tab.bounding_box(css(".inspector")))
  expect whole.y == 0.0 and whole.height <= 720.0 and tab.count(css(".owl")) == 16
  expect_in_sight(tab, 1024, 720, ".owl svg, .narrator, .transport", ".inspector")
  expect_in_sight(tab, 1024, 720, ".inspector", ".transport")
  expect is_within(tab.bounding_box(css(".last-try p")), card)

  // The card's foot can still be reached, which doesn't move the buttons either.
  tab.scroll_by(css(".findings"), 0.0, 200.0)
  expect is_within(tab.bounding_box(css(".inspector dl")), card)
  expect tab.bounding_boxes(css(".try-buttons button")) == buttons
}

test "on a phone, the last try's line can be read under the buttons, with its owl in sight" {
  set_time_limit(120s)
  (width, height) = each((375, 560), (667, 375), (320, 740))
  tab = open_sized(width, height, "/#50000/cdn-2")
  driving.reload(tab)
  expect_owl_and_card(tab, width, height)

  (card, line) = (tab.bounding_box(css(".inspector")), css(".last-try p"))
  if not is_within(tab.bounding_box(line), card) { tab.scroll_by(css(".inspector"), 0.0, 60.0) }
  (buttons, words) = (tab.bounding_box(css(".try-buttons")), tab.bounding_box(line))
  expect is_within(words, card) and words.y == buttons.y + buttons.height + 4.0
  expect_owl_and_card(tab, width, height)
}

test "each of twenty tries can be reached and removed, which leaves the page as its link has it" {
  set_time_limit(120s)
  (width, height, opener) = each((1024, 720, ".masthead"), (375, 560, ".inspector"))
  tab = open_sized(width, height, "/#69500/shop-3/{twenty_tries}")
  expect_in_sight(tab, width, height, "{opener} .opener", ".transport")
  tab.click(css("{opener} .opener"))
  expect is_within(tab.bounding_box(css(".comparison thead")), tab.bounding_box(css(".try-list")))
  if each(false, true) {
    tab.click("Remove all")
  } else {
    for number in reverse 0..20 { tab.click(css("#remove-try-{number}")) }
  }

  everything = css(".masthead *, main *, .transport *, dialog")
  (words, boxes) = (tab.texts(css(".page")), tab.bounding_boxes(everything))
  linked = open_sized(width, height, "/#69500/shop-3")
  expect words == linked.texts(css(".page")) and boxes == linked.bounding_boxes(everything)
}

test "on a phone, an owl stays in sight as her reload moves it, and as that's removed" {
  set_time_limit(120s)
  (width, height) = each((375, 560), (667, 375), (320, 740))
  tab = open_blank_tab()
  tab.add_touch_screen()
  tab.resize(width, height)
  tab.visit("/#50000/cdn-2")
  tab.set_frame_rate(4)
  expect is_within(tab.bounding_box(css(".try-buttons")), tab.bounding_box(css(".inspector")))
  expect not tab.overflows_horizontally(css(".inspector"))
  for pressed in ["Fix the cause", "Reload now"] { tab.tap(pressed) }
  wait(2s)
  expect driving.standing(tab) == "84 days left, Up to date"
  expect_owl_and_card(tab, width, height)
  for pressed in [css(".inspector .opener"), "Remove all"] { tab.tap(pressed) }
  expect_owl_and_card(tab, width, height)
}

test "the page survives being used at random" {
  set_time_limit(120s)
  open_tab(each("/", "/#50000/cdn-2/{twenty_tries}")).run_random_steps(60)
}
