import test_tabs { BrowserTab, css, open_tab }
import ../calendar { Minute, april, march }
import ./driving { marks, open_at, owl, scrub, standing }

with test_tabs

fn inspecting(name: Str, at: Minute) -> BrowserTab {
  tab = open_at(at)
  tab.click(owl(name))
  tab
}

test "shop-3 has the new file, serves the old one, and missed its reload" {
  tab = inspecting("shop-3", april(1, 22))
  expect marks(tab) == ["Done", "Done", "Missed"]
  expect tab.texts(css(".check small"))
    == ["Thu Mar 18, 22:00.", "Fri Mar 19, 12:00.", "Nothing has told it to reload."]
  expect standing(tab) == "16 days left, Straggling"
  expect tab.texts(css(".held dd")) == ["New, to Jun 16", "Old, to Apr 17"]
  expect tab.has_text(css(".verdict"), "It needs a reload.")
}

test "mx-2 is held up by its copy, and its useless reloads don't count" {
  tab = inspecting("mx-2", april(5, 0))
  expect marks(tab) == ["Done", "Failed", "Not yet"]
  expect tab.texts(css(".check small"))[1..]
    == ["Thu Mar 11, 20:00. Its disk was full.", "Sun Apr 4, 10:00. It reloaded the old file."]
  expect tab.texts(css(".held dd")) == ["Old, to Apr 10", "Old, to Apr 10"]
}

test "when mx-2's file arrives, its reload is due, and its earlier one isn't denied" {
  tab = inspecting("mx-2", april(9, 20))
  expect marks(tab) == ["Done", "Done", "Due now"]
  expect tab.texts(css(".check small"))[2] == "Sun Apr 4, 10:00. It reloaded the old file."
  expect tab.has_text(css(".verdict"), "It needs a reload.")
  scrub(tab, april(9, 23))
  expect marks(tab) == ["Done", "Done", "Done"]
}

// A step's mark and words, where the first step is 1.
fn step_at(link: Str, number: Int) -> Text {
  open_tab("/#{link}").texts(css(".check:nth-child({number}) :is(em, small)")).join(": ")
}

test "a copy from before the issue is still missed, and the card says why" {
  expect step_at("80640/cdn-4/30000.copy.cdn-4,41000.copy.cdn-4", 2)
    == "Missed: Its last copy, Mon Mar 29, 11:20, was before the issue."
  expect step_at("80640/cdn-4/41939.copy.cdn-4", 2)
    == "Missed: Its last copy, Tue Mar 30, 02:59, was before the issue."
  expect [2, 3].map(number => step_at("80640/cdn-4/41940.copy.cdn-4", number))
    == ["Done: Tue Mar 30, 03:00.", "Missed: Nothing has told it to reload."]
  for link in ["80640/cdn-4", "80640/cdn-4/41000.copy.cdn-3"] {
    expect step_at(link, 2) == "Missed: No copy was ever attempted."
  }
}

test "so is a reload from before the issue, unless there's a later one to tell of" {
  expect step_at("69500/shop-3/100.reload.shop-3", 3)
    == "Missed: Its last reload, Mon Mar 1, 01:40, was before the issue."
  expect step_at("69500/shop-3/100.reload.shop-3,26000.reload.shop-3", 3)
    == "Missed: Fri Mar 19, 01:20. It reloaded the old file."
}

test "a reload from before the issue is only told of once it's missed, and a later one at once" {
  old_file = "Sun Apr 4, 17:20. It reloaded the old file."
  (reloaded, due, missed) = each(
    (100, "Due now", "Missed: Its last reload, Mon Mar 1, 01:40, was before the issue."),
    (50000, "Due now: {old_file}", "Missed: {old_file}"),
  )
  tried = "{reloaded}.reload.cdn-4,80640.copy.cdn-4"
  expect step_at("82079/cdn-4/{tried}", 3) == due
  expect step_at("82080/cdn-4/{tried}", 3) == missed
}

test "servers of one site can each be stuck at a different step" {
  tab = inspecting("cdn-1", april(2, 0))
  expect marks(tab) == ["Done", "Done", "Done"]
  expect tab.has_text(css(".verdict"), "serving the new certificate")
  tab.click(owl("cdn-2"))
  expect marks(tab) == ["Done", "Done", "Failed"]
  expect tab.has_text(css(".verdict"), "its reload failed")
  tab.click(owl("cdn-4"))
  expect tab.has_text(css(".verdict"), "It needs a copy, and then a reload.")
  expect marks(tab) == ["Done", "Missed", "Not yet"]
}

test "the card's ticks, crosses and colors agree with its words" {
  (name, mark, label) = each(("cdn-4", "missed", "Missed"), ("mx-2", "failed", "Failed"))
  tab = inspecting(name, april(2, 0))
  rows = ["done", mark, "pending"]
  expect rows.map(row => tab.texts(css(".check.is-{row} em"))) == [["Done"], [label], ["Not yet"]]
  expect tab.count(css(".inspector.is-straggling")) == 1

  // The Close button has the same cross.
  cross = tab.attribute(css("[aria-label=Close] path"), "d")
  expect tab.attribute(css(".is-{mark} .mark path"), "d") == cross
  expect tab.attribute(css(".is-done .mark path"), "d") != cross
  expect tab.count(css(".is-pending .mark path")) == 0
}

test "a step that's due has a sign of its own, so it can be told without color" {
  tab = inspecting("mx-2", april(9, 21))
  signs = [".is-due .mark", ".check:first-child .mark", "[aria-label=Close]"].map(
    part => tab.attribute(css("{part} path:first-child"), "d")
  )
  expect signs[0] is not none and not signs[1..].has(signs[0])
}

test "the card follows its server back through time, and shows nothing of the future" {
  tab = inspecting("api-1", march(25, 10))
  expect marks(tab) == ["Done", "Done", "Done"]
  scrub(tab, march(25, 9))
  expect marks(tab) == ["Done", "Done", "Not yet"]
  scrub(tab, march(24, 10))
  expect marks(tab) == ["Done", "Not yet", "Not yet"]
  scrub(tab, march(8, 0))
  expect marks(tab) == ["Failed", "Not yet", "Not yet"]
  expect tab.texts(css(".check small")) == ["Sun Mar 7, 03:00. The job's DNS token was revoked."]
  scrub(tab, 0)
  expect marks(tab) == ["Not yet", "Not yet", "Not yet"]
}

test "the card's boxes follow the file and then the reload, and mark just what's old" {
  tab = inspecting("web-1", 0)
  moments: List<(Minute, List<Text>)> = [
    (march(2, 2), ["Current, to Apr 1", "Current, to Apr 1"]),
    (march(2, 3), ["Old, to Apr 1", "Old, to Apr 1"]),
    (march(2, 18), ["New, to May 31", "Old, to Apr 1"]),
    (march(3, 6), ["New, to May 31", "New, to May 31"]),
  ]
  for (at, boxes) in moments {
    scrub(tab, at)
    expect tab.texts(css(".held dd")) == boxes
    expect tab.texts(css(".held.is-old dd")) == boxes.filter(box => box.starts_with("Old"))
  }
}

test "tapping a server pauses the replay, and a second tap or Close puts its card away" {
  tab = open_at(april(1, 0))
  tab.click("Play")
  tab.click(owl("web-1"))
  expect tab.is_visible("Play") and tab.count(css(".inspector")) == 1
  tab.click(each(owl("web-1"), "Close"))
  expect tab.count(css(".inspector")) == 0 and tab.is_focused(owl("web-1"))
}

test "api's servers are blocked from the first failed validation until the issue, and don't straggle" {
  (link, words, totals) = each(
    ("8819/api-1", "30 days left, Up to date", "1 1 0 0"),
    ("8820/api-1", "30 days left, Renewal blocked", "1 1 0 0"),
    ("33000/api-1", "13 days left, Renewal blocked", "3 1 2 0"),
    ("33719/api-2", "12 days left, Renewal blocked", "3 1 2 0"),
    ("33720/api-2", "12 days left, Waiting its turn", "4 1 2 0"),
  )
  tab = open_tab("/#{link}")
  expect tab.texts(css(".totals dd")).join(" ") == totals
  expect standing(tab) == words
}

test "mx-2's reload is due from the minute that its file comes, and shop-3's goes straight to missed" {
  tab = open_tab("/")
  cards = [
    ("28679/shop-3", "Done, Done, Not yet"),
    ("28680/shop-3", "Done, Done, Missed"),
    ("57359/mx-2", "Done, Failed, Not yet"),
    ("57360/mx-2", "Done, Done, Due now"),
    ("57539/mx-2", "Done, Done, Due now"),
    ("57540/mx-2", "Done, Done, Done"),
  ]
  for (link, steps) in cards {
    tab.visit("/#{link}")
    expect marks(tab).join(", ") == steps
  }

  expect tab.texts(css(".site-2 .renewal")) == ["Finished Apr 9"]
}
