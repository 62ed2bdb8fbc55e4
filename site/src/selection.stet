// Which server is being inspected. It stays chosen as the time changes.
import ./player
import ./season { Pick }

pub var chosen: Pick? = none

pub fn toggle(pick: Pick) {
  if @chosen == pick { @chosen = none } else { inspect(pick) }
}

// The replay pauses, so that the answer doesn't change while it's being read.
pub fn inspect(pick: Pick) {
  @chosen = pick
  player.pause()
  show_chosen()
}

// Shows the owl, and the top of its card. The window decides which part of a card it is that
// scrolls.
pub fn show_chosen() {
  Window.scroll("card", 0, 0)
  Window.scroll("findings", 0, 0)
  scroll_to_chosen()
}

pub fn scroll_to_chosen() {
  if @chosen is some(pick) { Window.scroll_into_view(owl_id(pick)) }
}

pub fn close() {
  if @chosen is some(pick) { Window.focus(owl_id(pick)) }
  @chosen = none
}

pub fn owl_id(pick: Pick) -> HtmlName { "owl-{pick.site}-{pick.seat}" }
