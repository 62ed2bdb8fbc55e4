// A server, drawn as a small owl with its name and its days on its chest.
import ../calendar { time_left_text }
import ../camera { Camera }
import ../diagnosis { Standing }
import ../layout
import ../replay { Snapshot }
import ../season { Pick }
import ../selection

pub view Badge(snapshot: Snapshot, pick: Pick, camera: Camera) {
  seat = pick.seat
  server = snapshot.site.servers[seat]
  pose = layout.pose(snapshot, seat, camera)
  standing = diagnosis.standing(snapshot, seat)
  time_left = time_left_text(snapshot.minutes_left(seat))

  <button
    id={selection.badge_id(pick)}
    class="plain owl is-{standing.name}"
    class.is-airborne={pose.is_airborne}
    data-server={server.name}
    aria-label="{server.name}: {time_left}, {standing.label}"
    aria-pressed={selection.chosen == pick}
    on.click={selection.toggle(pick)}
    style.--level="{pose.level}"
    style.left="{pose.x}px"
    style.width="{camera.seat_width}px"
  >
    <svg viewBox="0 0 50 44">
      <path class="legs" d="M19 37v5m-2.5 1 2.5-1 2.5 1M31 37v5m-2.5 1 2.5-1 2.5 1"/>
      if pose.is_airborne {
        <path class="wings" d="M6 28Q-8 24-9 10Q1 12 7 19ZM44 28Q58 24 59 10Q49 12 43 19Z"/>
      }
      <path
        class="body"
        d="M8 1 15 4Q25 1 35 4L42 1 42 9Q48 16 48 27Q48 38 38 38H12Q2 38 2 27Q2 16 8 9Z"
      />
      <Face standing={standing}/>
      <text class="name" x="25" y="24.5">{server.name}</text>
      <text class="left" x="25" y="34.5">{time_left}</text>
      if server.on_disk != server.serving {
        <path class="file" d="M1 4h7l3 3v10H1ZM3.5 10h5m-5 3h5"/>
      }
    </svg>
  </button>
}

// A straggler has its eyes on the end of its ribbon.
view Face(standing: Standing) {
  is_worried = standing is :straggling | :expiring

  for x in [19, 31] {
    <circle class="eye" cx={x} cy="9.5" r="4.6"/>
    if standing == :down {
      <path class="stroke" d="M{x - 2} 7.5l4 4m0-4-4 4"/>
    } else if is_worried {
      <circle class="pupil" cx={x + 2} cy="10" r="1.6"/>
    } else {
      <circle class="pupil" cx={x} cy="9.5" r="2.6"/>
      <circle fill="white" cx={x + 1} cy="8.5" r="0.9"/>
    }
  }
  if is_worried { <path class="stroke" d="M14 5.5 21 2.5M36 5.5 29 2.5"/> }
  <path class="beak" d="M23 12h4l-2 4Z"/>
}
