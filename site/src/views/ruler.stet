// The dates along the top of the stage. Pressing or dragging here moves today's line.
import ../calendar { date_of, date_text, day }
import ../camera { Camera }
import ../player

// The first and the fifteenth of each month that can come into view.
const marks = List.filled_by(200, i => (i - 80) * day).filter(at => date_of(at).day is 1 | 15)

const label_width = 44.0

pub view Ruler(camera: Camera) {
  // A narrow stage pans as the time changes, so a drag keeps the camera that it began with.
  var grip: Camera? = none

  fn grab(event: PointerEvent) {
    if event.button != 0 { return }
    @grip = camera
    drag_to(event.x)
  }

  fn drag_to(x: F64) {
    if @grip is some(grip) { player.seek(grip.time_at(x)) }
  }

  <div
    class="ruler"
    aria-hidden="true"
    on.pointerdown={grab(event)}
    on.pointermove={drag_to(event.x)}
    on.pointerup={@grip = none}
    on.pointercancel={@grip = none}
  >
    for at in marks if 0.0 <= camera.x(at) <= camera.width - label_width {
      <span style.left="{camera.x(at)}px">{date_text(at)}</span>
    }
  </div>
}
