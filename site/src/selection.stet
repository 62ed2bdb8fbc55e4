// Which server is being inspected. It stays chosen as the time changes.
import ./player

pub data Pick { site: Size, seat: Size }

pub var chosen: Pick? = none

pub fn toggle(pick: Pick) {
  if @chosen == pick { @chosen = none } else { inspect(pick) }
}

// The replay pauses, so that the answer doesn't change while it's being read.
pub fn inspect(pick: Pick) {
  @chosen = pick
  player.pause()
}

pub fn close() {
  if @chosen is some(pick) { Window.focus("badge-{pick.site}-{pick.seat}") }
  @chosen = none
}
