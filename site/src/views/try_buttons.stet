// The buttons on a card that add a try.
import widgets/toasts
import ../causes
import ../player
import ../season { Pick }
import ../tries { Action }
import ./try_list

pub view TryButtons(pick: Pick) {
  live events = player.snapshots[pick.site].events

  // Its button is about to go, so the focus moves on to the step that can now be tried again.
  fn fix() {
    retry = if causes.of_copy(@events, pick.seat) is none { "reload-now" } else { "copy-now" }
    attempt(:fix, pick)
    if not causes.needs_fix(@events, pick.seat) { Window.focus(retry) }
  }

  <div class="try-buttons" role="group" aria-label="Try a fix">
    <button id="copy-now" on.click={attempt(:copy, pick)}>"Copy now"</button>
    <button id="reload-now" on.click={attempt(:reload, pick)}>"Reload now"</button>
    if causes.needs_fix(@events, pick.seat) { <button on.click={fix()}>"Fix the cause"</button> }
  </div>
}

fn attempt(action: Action, pick: Pick) {
  if not player.add_try(action, pick) { report_full() }
}

// The toast lasts only as long as this does, so more presses don't pile up more of them.
action report_full() {
  restart if running

  message = "{tries.limit} tries is the limit. Remove one to make another."
  if await toasts.show_with_button(message, "See them", kind: :warning) { try_list.open() }
}

task withdraw_report {
  restart on player.tried

  report_full.stop()
}
