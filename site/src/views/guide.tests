import test_tabs { css, open_tab }
import ../checklist { Mark }
import ../diagnosis { Standing }

with test_tabs

test "the guide explains the card's words" {
  tab = open_tab("/")
  tab.click("Guide")
  expect tab.has_text(css(".guide"), "{Standing.blocked.label} means that a validation failed")
  expect tab.has_text(css(".guide"), "{Mark.due.label} means that a straggler")
}

test "the guide explains tries" {
  tab = open_tab("/")
  tab.click("Guide")
  for words in [
    "Copy now and Reload now add",
    "Fix the cause is offered",
    "Your last try is the line under a card's buttons",
    "Your tries lists up to 20",
  ] {
    expect tab.has_text(css(".guide"), words)
  }
}
