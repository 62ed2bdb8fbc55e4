// Which server is being inspected. It stays chosen as the time changes.
import ./player
import ./season { Pick }

pub var chosen: Pick? = none

pub fn toggle(pick: Pick) {
  if @chosen == pick { @chosen = none } else { inspect(pick) }
}

// The replay pauses, so that the answer doesn't change while it's being read.
pub fn inspect(pick: Pick) {
  @chosen = pick
  player.pause()
  scroll_to_chosen()
}

pub fn scroll_to_chosen() {
  if @chosen is some(pick) { Window.scroll_into_view(badge_id(pick)) }
}

pub fn close() {
  if @chosen is some(pick) { Window.focus(badge_id(pick)) }
  @chosen = none
}

pub fn badge_id(pick: Pick) -> HtmlName { "badge-{pick.site}-{pick.seat}" }
