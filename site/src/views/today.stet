// Today's line. Its flag stays in sight as the page scrolls, and can be dragged.
import ../calendar { moment_text }
import ../camera { Camera }
import ../player

// The flag or the stage moves as the time changes, so a drag is measured from where it began.
data Grip { camera: Camera, offset: F64 }

pub view Today(camera: Camera) {
  var grip: Grip? = none

  fn grab(event: PointerEvent) {
    if event.button != 0 { return }
    player.pause()
    @grip = Grip { camera, offset: event.client_x - camera.x(player.now) }
  }

  fn drag_to(client_x: F64) {
    if @grip is some(grip) { player.seek(grip.camera.time_at(client_x - grip.offset)) }
  }

  <div class="today" style.left="{camera.x(player.now)}px">
    <time
      on.pointerdown={grab(event)}
      on.pointermove={drag_to(event.client_x)}
      on.pointerup={@grip = none}
      on.pointercancel={@grip = none}
    >
      {moment_text(player.now)}
    </time>
  </div>
}
