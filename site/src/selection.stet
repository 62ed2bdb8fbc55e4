// Which server is being inspected. It stays chosen as the time changes.
import ./player
import ./season { Pick }

pub var chosen: Pick? = none

// A link or "Show me" can ask for the server that's already chosen, and only this changes then.
pub var times_inspected = 0

pub fn toggle(pick: Pick) {
  if @chosen == pick { @chosen = none } else { inspect(pick) }
}

// The replay pauses, so that the answer doesn't change while it's being read.
pub fn inspect(pick: Pick) {
  @chosen = pick
  @times_inspected += 1
  player.pause()
}

pub fn close() {
  if @chosen is some(pick) { Window.focus(owl_id(pick)) }
  @chosen = none
}

pub fn owl_id(pick: Pick) -> HtmlName { "owl-{pick.site}-{pick.seat}" }
