import test_tabs { css, open_tab }
import ../calendar { april }
import ./driving { open_at, open_sized, owl, scrub, standing, today }

with test_tabs

test "a copied link opens at the same moment, with the same server's card" {
  tab = open_at(april(17, 22))
  tab.click(owl("shop-3"))
  tab.click("Link to this moment")
  expect tab.copied() is some(link) and link.ends_with("/#69000/shop-3")

  other = open_tab("/#69000/shop-3")
  expect today(other) == "Sat Apr 17, 22:00"
  expect other.texts(css("main")) == tab.texts(css("main"))
}

test "a link that's copied from a linked page has only the new moment" {
  tab = open_tab("/#69000/shop-3")
  tab.click("Close")
  scrub(tab, 60)
  tab.click("Link to this moment")
  expect tab.copied() is some(link) and link.ends_with("/#60")
}

test "a damaged link opens at the start" {
  tab = open_tab(each("/#soon", "/#-5/mx-2", "/#99999999999999999999", "/#0/nobody"))
  expect today(tab) == "Mon Mar 1, 00:00" and tab.count(css(".inspector")) == 0
}

test "a link to an unknown server's card opens with no card, and keeps its moment and its tries" {
  tab = open_sized(1280, 720, "/#20000/nobody/20000.fix.mx-2")
  expect today(tab) == "Sun Mar 14, 21:20" and tab.count(css(".inspector, .toast")) == 0
  expect tab.texts(css(".masthead .opener b")) == ["1"]
  expect tab.texts(css("#log b"))[0] == "Cause fixed on mx-2"
}

test "a link works a second time in the tab that it opened" {
  tab = open_tab("/#69000/shop-3")
  scrub(tab, 0)
  tab.visit("/#69000/shop-3")
  expect today(tab) == "Sat Apr 17, 22:00"
}

test "a link sets the moment and the card, and pauses, whatever the tab was doing" {
  (link, shown) = each(
    ("/#60/shop-3", "Mon Mar 1, 01:00; shop-3 shop.jam.example; Play"),
    ("/#120", "Mon Mar 1, 02:00; Play"),
  )
  tab = open_tab("/#180/web-1")
  for pressed in ["Play", "Next chapter", owl("mx-2"), "Play"] {
    tab.click(pressed)
    tab.visit(link)
    expect tab.texts(css(".today, .inspector h2, .play")).join("; ") == shown
  }
}

test "a link carries every try in the list's order, with or without a card" {
  moment = each("20000/mx-2", "20000/")
  tab = open_tab("/#{moment}/80640.reload.cdn-4,80640.copy.cdn-4,5.fix.web-1")
  expect driving.copy_link(tab) == "{moment}/5.fix.web-1,80640.reload.cdn-4,80640.copy.cdn-4"
}

test "a link's tries replace hers, so one with none shows the original season" {
  tab = open_tab("/#69500/shop-3/30000.reload.shop-3")
  expect standing(tab) == "59 days left, Up to date" and tab.texts(css(".totals dd"))[3] == "0"
  link = each("69500/shop-3", "69500/shop-3/5.copy.mx-2")
  tab.visit("/#{link}")
  expect standing(tab) == "Expired, Down" and tab.count(css(".toast")) == 0
  expect driving.copy_link(tab) == link
}

test "a link with a bad try, or with too many, opens with none and says so once" {
  good = "/#69500/shop-3/30000.reload.shop-3"
  tab = open_tab(each("/", good))
  again = ",30000.reload.shop-3"
  for extra in [",x", ",5.copy.mx-9", ",5.renew.mx-2", ",87841.copy.mx-2", again.repeat(20)] {
    tab.visit("{good}{extra}")
    expect today(tab) == "Sun Apr 18, 06:20" and standing(tab) == "Expired, Down"
    expect tab.count(css(".toast")) == 1 and tab.has_text(css(".toast"), "opened with no tries")
    tab.visit("{good}{again.repeat(19)}")
    expect tab.count(css("#log mark")) == 20 and tab.count(css(".toast")) == 0
  }
}

test "a link whose moment is damaged too opens at the start, and says that it lost its tries" {
  tab = open_tab("/#90000/cdn-4/90000.copy.cdn-4")
  expect today(tab) == "Mon Mar 1, 00:00" and tab.has_text(css(".toast"), "opened with no tries")
}

test "a try comes after the season's events of its minute, and before those of the next" {
  tab = open_tab("/#41940/cdn-4/41940.copy.cdn-4,41940.reload.cdn-4")
  expect standing(tab) == "90 days left, Up to date"
  tab.visit("/#41940/cdn-4/41939.copy.cdn-4,41940.reload.cdn-4")
  expect standing(tab) == "30 days left, Waiting its turn"
  tab.visit("/#20000//15599.copy.mx-2")
  expect tab.texts(css(".inspector, .site-2 .renewal")) == ["Finished Mar 12"]
  tab.visit("/#20000//15600.copy.mx-2")
  expect tab.texts(css(".inspector, .site-2 .renewal")) == ["Unfinished: 2 of 3 moved"]
}
