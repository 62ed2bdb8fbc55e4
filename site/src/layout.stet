// Where each ribbon and badge is. Every motion runs on the season's clock and not the viewer's, so
// a hop can be paused halfway, and rewinding plays it backward.
import ./calendar { Minute, hour }
import ./camera { Camera }
import ./replay { Snapshot }

pub const unroll_time = 12 * hour
pub const hop_time = 6 * hour

// `right` is as far as the ribbon has unrolled, and `rolled_up` is the share that hasn't.
pub data Span { left: F64, right: F64, rolled_up: F64 }

pub fn span(snapshot: Snapshot, certificate: Size, camera: Camera) -> Span {
  dates = snapshot.site.certificates[certificate]
  (left, end) = (camera.x(dates.issued), camera.x(dates.expires))
  unrolled = ease(progress(dates.issued, unroll_time, snapshot.now))
  Span { left, right: between(left, end, unrolled), rolled_up: 1.0 - unrolled }
}

// `x` is a badge's middle. `level` counts ribbons from the bottom, and is whole when it's perched.
pub data Pose { x: F64, level: F64, is_airborne: Bool = false }

pub fn pose(snapshot: Snapshot, seat: Size, camera: Camera) -> Pose {
  serving = snapshot.site.servers[seat].serving
  perched = Pose { x: perch_x(snapshot, seat, serving, camera), level: F64(serving) }
  reload = snapshot.events.last_where(
    event => event.step == :reloaded(seat) or event.step == :reload_failed(seat)
  ) else return perched
  if snapshot.now - reload.at >= hop_time { return perched }

  // Any reload makes a badge jump. If it achieved nothing, the badge lands where it was.
  from =
    snapshot.moves.last_where(move => move.seat == seat and move.at == reload.at)?.from else serving
  done = progress(reload.at, hop_time, snapshot.now)
  Pose {
    x: between(perch_x(snapshot, seat, from, camera), perched.x, done),
    level: between(F64(from), perched.level, done) + 2.2 * done * (1.0 - done),
    is_airborne: true,
  }
}

// Badges queue behind today's line, and close up as those ahead of them hop off. They never leave
// their ribbon, so they wait at the start of a fresh one, and are stranded at the end of an old
// one.
fn perch_x(snapshot: Snapshot, seat: Size, certificate: Size, camera: Camera) -> F64 {
  dates = snapshot.site.certificates[certificate]
  hopped_off = snapshot.moves.filter(move => move.seat > seat and move.from == certificate)
  ahead = F64(snapshot.site.servers.size - 1 - seat)
    - hopped_off.sum(move => progress(move.at, hop_time, snapshot.now))
  in_queue = camera.x(min(snapshot.now, dates.expires)) - (ahead + 0.5) * camera.seat_width
  at_start = camera.x(dates.issued) + (F64(seat) + 0.5) * camera.seat_width
  max(in_queue, at_start)
}

// From 0 when a motion starts, to 1 when it's over.
fn progress(start: Minute, length: Int, now: Minute) -> F64 {
  (F64(now - start) / F64(length)).clamp(0.0, 1.0)
}

fn ease(done: F64) -> F64 { done * (2.0 - done) }

fn between(from: F64, to: F64, share: F64) -> F64 { from + (to - from) * share }
