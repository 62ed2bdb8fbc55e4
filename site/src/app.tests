import test_tabs { css, open_tab }
import ./views/driving { copy_link, marks, reload, standing, twenty_tries }
import ./views/screens { open_screen }

with test_tabs

test "the page opens on the first minute, with one ribbon for each site" {
  tab = open_tab("/")
  expect tab.texts(css(".today")) == ["Mon Mar 1, 00:00"]
  expect tab.texts(css(".lane h2"))
    == ["www", "api", "mail", "shop", "cdn"].map(name => "{name}.jam.example")
  expect tab.texts(css(".ribbon")) == [1, 6, 10, 17, 29].map(date => "expires Apr {date}")
}

test "README.md's short lesson runs as it's shown" {
  tab = open_tab("/#69500/shop-3")
  expect tab.texts(css(".site-3 .time-left dd")) == ["59 days", "expired"]
  expect standing(tab) == "Expired, Down" and marks(tab) == ["Done", "Done", "Missed"]

  for _ in 0..2 { tab.click("Next chapter") }
  tab.click("Show me")
  expect tab.texts(css(".narrator h2, .inspector h2")) == ["Your turn", "cdn-4 cdn.jam.example"]
  expect standing(tab) == "3 days left, Under a week left"

  reload(tab)
  expect tab.texts(css(".last-try b")) == ["cdn-4 reloaded the old file."]

  tab.click("Copy now")
  reload(tab)
  expect standing(tab) == "62 days left, Up to date"

  tab.click("Next chapter")
  expect tab.texts(css(".narrator h2")) == ["Thursday: saved"]
  expect copy_link(tab) == "85140/cdn-4/80640.reload.cdn-4,81000.copy.cdn-4,81000.reload.cdn-4"
  tab.click("Your tries")
  expect tab.texts(css(".try b")) == ["Reload cdn-4", "Copy to cdn-4", "Reload cdn-4"]
}

test "on a projector, the outage and all sixteen owls are in sight" {
  open_screen(1024, 768, each("/#69500", "/#69500/shop-3")).expect_whole_replay()
}

// The sizes are on both sides of each place where the layout changes.
test "any window from 1024 by 720 up shows the whole replay, with no scrolling" {
  set_time_limit(120s)
  var screen = open_screen(1000, 700, each("/", "/#57420/mx-2", "/#69500/shop-3"))
  for width in [1024, 1150, 1151, 1183, 1184, 1250, 1251, 2560] {
    for height in [720, 750, 751, 841, 995] {
      screen.resize(width, height)
      screen.expect_whole_replay()
    }
  }
}

// An owl's words are a fifth of its width.
test "no window is fitted by making the owls' words smaller" {
  tab = open_tab("/")
  sizes = [
    (375, 560, 44.6), (667, 375, 47.5), (1024, 720, 47.5), (1024, 768, 47.5), (1183, 720, 47.5),
    (1280, 720, 43.6), (1440, 900, 52.7), (1920, 1080, 62.0),
  ]
  for (width, height, least) in sizes {
    tab.resize(width, height)
    expect tab.bounding_boxes(css(".owl svg")).all(drawing => drawing.width >= least)
  }
}

test "twenty tries leave the whole replay and a card's buttons in sight on a projector" {
  set_time_limit(120s)
  screen = open_screen(each(1024, 1251), 720, "/")
  for moment in [
    "0/web-1", "19000/mx-2", "50000/cdn-2", "69500/shop-3", "85140/cdn-4", "87840/cdn-4",
  ] {
    screen.tab.visit("/#{moment}/{twenty_tries}")
    expect screen.tab.texts(css(".masthead .opener b")) == ["20"]
    screen.expect_whole_replay()
    expect screen.card_shows(".try-buttons button") and screen.card_shows(".last-try p")
  }
}

// This is the longest line, on one of the longest cards.
test "on a projector, the last try's line is in sight with the rest, and moves no button" {
  screen = open_screen(1024, 720, "/#50000/cdn-2")
  buttons = screen.boxes(".try-buttons button")
  expect screen.box(".inspector ol").y == buttons[0].y + buttons[0].height + 4.0
  reload(screen.tab)
  expect screen.boxes(".try-buttons button") == buttons
  screen.expect_whole_replay()
  expect screen.card_shows(".last-try p")

  // The card's foot can still be reached, which doesn't move the buttons either.
  screen.tab.scroll_by(css(".findings"), 0.0, 200.0)
  expect screen.card_shows(".inspector dl") and screen.boxes(".try-buttons button") == buttons
}

test "the page survives being used at random" {
  set_time_limit(120s)
  open_tab(each("/", "/#50000/cdn-2/{twenty_tries}")).run_random_steps(60)
}
