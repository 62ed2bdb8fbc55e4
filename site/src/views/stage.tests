import test_tabs { BrowserTab, css, open_tab, wait }
import ../calendar { april, hour, march, moment_text }
import ../season
import ./driving { open_at, owl, scrub, start, today }

with test_tabs

// All the words, where everything on the stage is, and how each owl is drawn.
fn picture(tab: BrowserTab) -> List<Text> {
  var parts = tab.texts(css(".masthead, main"))
  for box in tab.bounding_boxes(css("#stage *")) {
    parts.push("{box.x} {box.y} {box.width} {box.height}")
  }

  for name in season.scripts.flat_map(script => script.servers) {
    parts.push(
      tab.attribute(css("[data-server={name}] svg"), "class") else panic("{name} has no class")
    )
  }

  parts
}

test "a moment looks the same whether it's played to, jumped to or rewound to" {
  set_time_limit(120s)

  // In the middle of an unrolling, of a hop, of a useless reload and of the outage.
  moment = each(march(19, 3), march(20, 7), april(4, 13), april(18, 18))
  is_slow = moment == april(18, 18)

  // The first frame only starts the clock, and each of the eight after it is a quarter second.
  tab = open_at(moment - hour * if is_slow { 12 } else { 36 })
  tab.resize(1440, 1000)
  tab.click(owl("shop-3"))
  start(tab, "Play")
  for _ in 0..30 {
    if today(tab) != moment_text(moment) { wait(100ms) }
  }

  tab.click("Pause")
  expect today(tab) == moment_text(moment)
  played = picture(tab)
  for from in [0, season.end, moment + hour] {
    scrub(tab, from)
    expect picture(tab) != played
    scrub(tab, moment)
    expect picture(tab) == played
  }

  wait(5s)
  expect picture(tab) == played
}

test "with the same tries, a moment looks as its link does, whatever was tried on the way" {
  set_time_limit(120s)
  tab = open_tab("/#49980/cdn-2")
  tab.resize(1440, 1000)

  // The first reload fails until an earlier fix is added, and then ends up in the middle of a hop.
  for (at, pressed) in [(49980, "Reload now"), (48000, "Fix the cause"), (45000, "Copy now")] {
    scrub(tab, at)
    start(tab, pressed)
  }

  for pressed in ["Your tries", "Remove try 1: Copy to cdn-2", "Close your tries"] {
    tab.click(pressed)
  }

  scrub(tab, 49860)
  start(tab, "Reload now")
  wait(2s)
  played = picture(tab)
  for from in [0, season.end] {
    scrub(tab, from)
    expect picture(tab) != played
    scrub(tab, 50220)
    expect picture(tab) == played
  }

  link = "/#50220/cdn-2/48000.fix.cdn-2,49860.reload.cdn-2,49980.reload.cdn-2"
  expect picture(driving.open_sized(1440, 1000, link)) == played
}

type Way = jumping | rewinding | key | log_line | playing | behind_a_card

test "a moment is laid out as its link is, whatever was scrolled or opened on the way to it" {
  set_time_limit(120s)

  // A chapter starts here, as api-2 lands. The window is short enough for a card to hide the log.
  moment = march(26, 0)
  tab = open_tab("/#{moment}")
  tab.resize(1440, 830)
  everything = css("main *")
  linked = tab.bounding_boxes(everything)

  way = each(Way.jumping, :rewinding, :key, :log_line, :playing, :behind_a_card)
  scrub(tab, match way {
    :jumping | :behind_a_card => march(20, 0)
    :rewinding | :log_line => april(1, 0)
    :key | :playing => moment - hour
  })

  tab.scroll_by(css("#log"), 0.0, 200.0)

  match way {
    :jumping | :rewinding => scrub(tab, moment)
    :key => tab.press("shift+right")
    :log_line => tab.click(css(".log b", text: "api-2 reloaded and moved"))
    :playing => {
      tab.click("Pause at each chapter")
      tab.click("Play")
      wait(1s)
    }
    :behind_a_card => {
      tab.click(owl("shop-3"))
      scrub(tab, moment)
      tab.click("Close")
    }
  }

  expect today(tab) == moment_text(moment)
  expect tab.bounding_boxes(everything) == linked
}
