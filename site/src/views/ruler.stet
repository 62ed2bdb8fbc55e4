// The dates along the top of the stage. Pressing or dragging here moves today's line.
import ../calendar { date_of, date_text, day }
import ../camera { Camera }
import ../player

// The first and the fifteenth of each month that can come into view.
const marks = List.filled_by(200, i => (i - 80) * day).filter(at => date_of(at).day is 1 | 15)

const label_width = 44.0

// The reach of today's flag, which stage.css draws over the ruler.
const flag_half_width = 72.0
const flag_bottom = 32.0

// A narrow stage pans as the time changes, so a drag is measured by the camera that it began with.
data Grip { camera: Camera, offset: F64 }

pub view Ruler(camera: Camera) {
  var grip: Grip? = none

  fn grab(event: PointerEvent) {
    if event.button != 0 { return }
    offset = event.x - camera.x(player.now)
    is_on_flag = offset.abs() <= flag_half_width and event.y <= flag_bottom
    @grip = Grip { camera, offset: if is_on_flag { offset } else { 0.0 } }
    drag_to(event.x)
  }

  fn drag_to(x: F64) {
    if @grip is some(grip) { player.seek(grip.camera.time_at(x - grip.offset)) }
  }

  <div
    class="ruler"
    aria-hidden="true"
    on.pointerdown={grab(event)}
    on.pointermove={drag_to(event.x)}
    on.pointerup={@grip = none}
    on.pointercancel={@grip = none}
  >
    for at in marks if 0.0 <= camera.x(at) <= camera.width - label_width {
      <span style.left="{camera.x(at)}px">{date_text(at)}</span>
    }
  </div>
}
