import ./calendar { day }
import ./helpers { SiteNumber, Whim, acted_on, pair_with, spelled }
import ./replay { Event, Script }
import ./rerun
import ./season

const ten_pixels_a_day = Camera {
  width: 1000.0,
  origin: 0.0,
  day_width: 10.0,
  seat_width: 50.0,
  is_narrow: false,
}

// The second server moves on day 3. The first fails to on day 4, and is never tried again.
fn pair_at(now: Minute) -> Snapshot {
  pair_with([
    (1, :issued), (2, :copied(0)), (2, :copied(1)), (3, :reloaded(1)), (4, :reload_failed(0)),
  ]).at(now)
}

fn pose_at(now: Minute, seat: Size) -> Pose { pose(pair_at(now), seat, ten_pixels_a_day) }

test "a ribbon unrolls from its issue date to its expiry date" {
  ends = [day, day + 6 * hour, day + 12 * hour].map(now => span(pair_at(now), 1, ten_pixels_a_day))
  expect ends.map(end => (end.left, end.right)) == [(10.0, 10.0), (10.0, 685.0), (10.0, 910.0)]
}

test "an owl takes off at its reload and no sooner, and lands on the new ribbon" {
  expect pose_at(3 * day - 1, 1).level == 0.0 and not pose_at(3 * day - 1, 1).is_airborne
  expect pose_at(3 * day, 1) == Pose { x: 5.0, level: 0.0, is_airborne: true }
  expect pose_at(3 * day + hop_time, 1) == Pose { x: 85.0, level: 1.0 }
}

test "an owl whose reload fails jumps, and falls back" {
  expect 0.0 < pose_at(4 * day + 3 * hour, 0).level < 1.0
  expect pose_at(4 * day + hop_time, 0).level == 0.0
}

test "an owl that has moved doesn't drop back for another reload, even as its neighbor hops" {
  script = pair_with([
    (1, :issued), (2, :copied(0)), (2, :copied(1)), (3, :reloaded(1)), (4, :reloaded(1)),
    (4, :reloaded(0)),
  ])
  expect [0, 1].map(seat => pose(script.at(4 * day), seat, ten_pixels_a_day).level) == [0.0, 1.0]
}

test "every hop of the season is smooth, from before its takeoff until after its landing" {
  for script in season.scripts {
    for event in script.events {
      (:reloaded(seat) | :reload_failed(seat)) = event.step else continue
      expect_smooth(script, seat, event.at, event.at + hop_time)
    }
  }
}

fn expect_smooth(script: Script, seat: Size, takeoff: Minute, landing: Minute) {
  path = List.filled_by(
    landing - takeoff + 3,
    i => pose(script.at(takeoff - 1 + i), seat, ten_pixels_a_day),
  )
  for i in 1..path.size {
    expect (path[i].level - path[i - 1].level).abs() < 0.01
      and (path[i].x - path[i - 1].x).abs() < 1.0
  }
}

test "an owl that reloads again in mid-hop doesn't jerk, whichever reload moves it, or neither" {
  again = 80640 + each(0, 1, 100, 180, 359, 360)
  copied = each(80000, again, 87000)
  all = spelled(
    "80640.reload.cdn-4,{copied}.copy.cdn-4,{again}.reload.cdn-4,{again + 90}.reload.cdn-4"
  )
  expect_smooth(rerun.script(all, 4), 3, 80640, again + 90 + hop_time)
}

test "nor does it when one of the two reloads is the season's" {
  for site, script in season.scripts {
    for event in script.events {
      (:reloaded(seat) | :reload_failed(seat)) = event.step else continue
      for at in [event.at - 2 * hour, event.at + 2 * hour] {
        all = spelled("{at}.reload.{script.servers[seat]}")
        expect_smooth(
          rerun.script(all, site),
          seat,
          min(at, event.at),
          max(at, event.at) + hop_time,
        )
      }
    }
  }
}

test "a hop in the season's last six hours takes the usual path, only quicker" {
  takeoff = season.end - hop_time / 3
  (usual, quick) = (rescued_at(86000), rescued_at(takeoff))
  for flown in 0..=hop_time / 3 {
    expect pose(quick.at(takeoff + flown), 3, ten_pixels_a_day).level
      == pose(usual.at(86000 + 3 * flown), 3, ten_pixels_a_day).level
  }
}

fn rescued_at(at: Minute) -> Script {
  rerun.script(spelled("{at}.copy.cdn-4,{at}.reload.cdn-4"), 4)
}

// The second server's hop frees a place in the queue, so the first is compared too.
test "however late a hop begins, the season ends with every owl where an early one leaves it" {
  ends = [86000, season.end - each(0, 1, 140, 359, 360)].map(at => {
    script = pair_with([(1, :issued), (2, :copied(1))])
    events = script.events + [Event { at, step: :reloaded(1) }]
    [0, 1].map(seat => pose(Script { ..script, events }.at(season.end), seat, ten_pixels_a_day))
  })

  expect ends[1] == ends[0]
}

test "a straggler closes up to today's line, and is stranded where its ribbon ends" {
  expect [2, 20, 30, 40].map(days => pose_at(days * day, 0).x) == [-55.0, 175.0, 275.0, 275.0]
}

test "all season, each perched owl is in sight, on the ribbon it serves, and clear of the others" {
  width = each(304.0, 374.0, 640.0, 799.0, 800.0, 1400.0)
  is_projected = each(false, true)
  for now in 0..=season.end by 5 * hour {
    for snapshot in season.at(now) {
      expect_tidy(snapshot, Camera(width, now, is_projected: is_projected))
    }
  }
}

test "so it is with any tries" (whims: List<Whim>, site: SiteNumber) {
  script = rerun.script(acted_on(whims, site), site)
  for now in script.events.flat_map(event => [event.at, event.at + hop_time]) {
    for width in [304.0, 640.0, 1400.0] {
      expect_tidy(script.at(now), Camera(width, now, is_projected: true))
    }
  }
}

fn expect_tidy(snapshot: Snapshot, camera: Camera) {
  // A hundredth of a pixel allows for rounding.
  half = camera.seat_width / 2.0 - 0.01
  var perched = List<Pose>()
  for seat, server in snapshot.site.servers {
    owl = pose(snapshot, seat, camera)
    if owl.is_airborne { continue }
    ribbon = span(snapshot, server.serving, camera)
    expect owl.level == F64(server.serving)
    expect max(0.0, ribbon.left) + half <= owl.x <= min(camera.width, ribbon.right) - half
    expect perched.all(other => other.level != owl.level or owl.x - other.x >= 2.0 * half)
    expect camera.is_narrow or ribbon.right <= camera.width
    perched.push(owl)
  }
}
