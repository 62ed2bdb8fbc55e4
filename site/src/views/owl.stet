// A server in its place on the stage, as a button that opens its card.
import ../calendar { time_left_text }
import ../camera { Camera }
import ../diagnosis
import ../layout
import ../replay { Snapshot }
import ../season { Pick }
import ../selection
import ./owl_drawing { OwlDrawing }

pub view Owl(snapshot: Snapshot, pick: Pick, camera: Camera) {
  seat = pick.seat
  server = snapshot.site.servers[seat]
  pose = layout.pose(snapshot, seat, camera)
  standing = diagnosis.standing(snapshot, seat)
  time_left = time_left_text(snapshot.minutes_left(seat))

  <button
    id={selection.owl_id(pick)}
    class="plain owl"
    class.is-airborne={pose.is_airborne}
    data-server={server.name}
    aria-label="{server.name}: {time_left}, {standing.label}"
    aria-pressed={selection.chosen == pick}
    on.click={selection.toggle(pick)}
    style.--level="{pose.level}"
    style.left="{pose.x}px"
    style.width="{camera.seat_width}px"
  >
    <OwlDrawing
      name={server.name}
      time_left={time_left}
      standing={standing}
      has_file={server.on_disk != server.serving}
      is_airborne={pose.is_airborne}
    />
  </button>
}
