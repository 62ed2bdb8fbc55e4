import test_tabs { css, open_tab }
import ../calendar { april }
import ./driving { open_at, owl, scrub, today }

with test_tabs

test "a copied link opens at the same moment, with the same server's card" {
  tab = open_at(april(17, 22))
  tab.click(owl("shop-3"))
  tab.click("Link to this moment")
  expect tab.copied() is some(link) and link.ends_with("/#69000/shop-3")

  other = open_tab("/#69000/shop-3")
  expect today(other) == "Sat Apr 17, 22:00"
  expect other.texts(css("main")) == tab.texts(css("main"))
}

test "a link that's copied from a linked page has only the new moment" {
  tab = open_tab("/#69000/shop-3")
  tab.click("Close")
  scrub(tab, 60)
  tab.click("Link to this moment")
  expect tab.copied() is some(link) and link.ends_with("/#60")
}

test "a damaged link opens at the start" {
  tab = open_tab(each("/#soon", "/#-5/mx-2", "/#99999999999999999999", "/#0/nobody"))
  expect today(tab) == "Mon Mar 1, 00:00" and tab.count(css(".inspector")) == 0
}

test "a link works a second time in the tab that it opened" {
  tab = open_tab("/#69000/shop-3")
  scrub(tab, 0)
  tab.visit("/#69000/shop-3")
  expect today(tab) == "Sat Apr 17, 22:00"
}

test "a link sets the moment and the card, and pauses, whatever the tab was doing" {
  (link, shown) = each(
    ("/#60/shop-3", "Mon Mar 1, 01:00; shop-3 shop.jam.example; Play"),
    ("/#120", "Mon Mar 1, 02:00; Play"),
  )
  tab = open_tab("/#180/web-1")
  for pressed in ["Play", "Next chapter", owl("mx-2"), "Play"] {
    tab.click(pressed)
    tab.visit(link)
    expect tab.texts(css(".today, .inspector h2, .play")).join("; ") == shown
  }
}
