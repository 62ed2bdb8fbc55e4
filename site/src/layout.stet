// Where each ribbon and owl is. Every motion runs on the season's clock and not the viewer's, so
// a hop can be paused halfway, and rewinding plays it backward.
import ./calendar { Minute, hour }
import ./camera { Camera, is_usual_time, spacing }
import ./durations { hop_time, landing_time, unroll_time }
import ./replay { Snapshot }
import ./season
import ./sites { Certificate }

// What the proofs about pixels cover.
spec fn fits_stage(snapshot: Snapshot, camera: Camera) -> Bool {
  camera.is_usual()
    and snapshot.site.servers.size <= 4
    and is_usual_time(snapshot.now)
    and every dates in snapshot.site.certificates {
      is_usual_time(dates.issued) and is_usual_time(dates.expires)
    }
}

// `right` is as far as the ribbon has unrolled, and `rolled_up` is the share that hasn't.
pub data Span { left: F64, right: F64, rolled_up: F64 }

pub fn span(snapshot: Snapshot, certificate: Size, camera: Camera) -> Span {
  spec dates = snapshot.site.certificates[certificate]
  spec age = snapshot.now - dates.issued
  spec is_usual = fits_stage(snapshot, camera)
  claim if is_usual { result.left == camera.x(dates.issued) }
  claim if is_usual and age >= 12 * hour { (result.right - camera.x(dates.expires)).abs() <= 0.001 }

  // By the time that an owl can land on it, it has room for a full row, and reaches today's line.
  claim if is_usual and age >= 6 * hour {
    result.left + 230.0 <= result.right <= 10_000_000.0
      and (camera.day_width < 4.0 or result.left + 250.0 <= result.right)
      and camera.x(min(snapshot.now, dates.expires)) - 1.0 <= result.right
  }

  Certificate { issued, expires } = snapshot.site.certificates[certificate]
  (left, end) = (camera.x(issued), camera.x(expires))
  prove if is_usual {
    end - left >= 314.0 and (camera.day_width < 4.0 or end - left >= 359.0)
  } by {
    spacing(camera, issued, expires)
  }

  spec line = min(snapshot.now, expires)
  prove if is_usual and age >= 0 {
    camera.x(line) <= end + 0.01 and (age > 12 * hour or camera.x(line) <= left + 102.0)
  } by {
    spacing(camera, issued, line)
    spacing(camera, line, expires)
  }

  done = share_done(issued, unroll_time, snapshot.now)
  prove 0.0 <= done <= 1.0 and (age < 6 * hour or done >= 0.499)
  unrolled = ease(done)
  prove if age >= 6 * hour { 0.74 <= unrolled <= 1.01 }
  Span { left, right: between(left, end, unrolled), rolled_up: 1.0 - unrolled }
}

// `x` is an owl's middle. `level` counts ribbons from the bottom, and is whole when it's perched.
pub data Pose { x: F64, level: F64, is_airborne: Bool = false }

pub fn pose(snapshot: Snapshot, seat: Size, camera: Camera) -> Pose {
  spec served = snapshot.site.servers[seat].serving

  // An owl is in the air for just the six hours after each of its own reloads, or for as much of
  // them as the season has left.
  claim result.is_airborne == any event in snapshot.events {
    (event.step == :reloaded(seat) or event.step == :reload_failed(seat))
      and snapshot.now < event.at + 6 * hour
      and snapshot.now < season.end
  }

  // Otherwise it's on the ribbon that it serves: at that one's level, and between its ends.
  claim result.is_airborne or result.level == F64(served)
  claim if not result.is_airborne and fits_stage(snapshot, camera) {
    is_on_ribbon(result.x, snapshot, served, camera)
  }

  // The harm is a hop that looks as if it worked. None gets near a later ribbon than it serves.
  // The limit on renewals only keeps rounding small.
  claim if served <= 100 { result.level <= F64(served) + 0.6 }

  // Another is a hop that can never finish, because the time can go no further.
  claim if snapshot.now == season.end { not result.is_airborne }

  serving = snapshot.site.servers[seat].serving
  perched = Pose { x: perch_x(snapshot, seat, serving, camera), level: F64(serving) }
  reload = snapshot.events.last_where(event => event.step.is_reload_of(seat)) else return perched
  if snapshot.now >= landing_time(reload.at) { return perched }

  // Any reload makes an owl jump. If it achieved nothing, the owl lands where it was.
  // Only the one that moved it carries it across, so that another in mid-hop doesn't set it back.
  crossing = snapshot.moves.last_where(move => move.seat == seat)
  from = crossing?.from else serving
  done = hop_progress(crossing?.at else reload.at, snapshot.now)
  Pose {
    x: between(perch_x(snapshot, seat, from, camera), perched.x, done),
    level: between(F64(from), perched.level, done) + lift(snapshot, seat),
    is_airborne: true,
  }
}

// Each reload has an arc that starts and ends at nothing, and an owl rides the highest of its own.
fn lift(snapshot: Snapshot, seat: Size) -> F64 {
  claim 0.0 <= result <= 0.56

  var highest = 0
  for event in snapshot.events {
    invariant 0 <= highest <= hop_time * hop_time / 4

    if not event.step.is_reload_of(seat) { continue }
    flown = minutes_flown(event.at, snapshot.now)
    highest = max(highest, flown * (hop_time - flown))
  }

  2.2 * F64(highest) / F64(hop_time * hop_time)
}

// Whether `x` is between a ribbon's ends, once that has had a hop's time to unroll.
spec fn is_on_ribbon(x: F64, snapshot: Snapshot, certificate: Size, camera: Camera) -> Bool {
  opaque

  require certificate < snapshot.site.certificates.size

  ribbon = span(snapshot, certificate, camera)
  snapshot.now < snapshot.site.certificates[certificate].issued + 6 * hour
    or ribbon.left < x < ribbon.right
}

// Owls queue behind today's line, and close up as those ahead of them hop off. They never leave
// their ribbon, so they wait at the start of a fresh one, and are stranded at the end of an old
// one.
fn perch_x(snapshot: Snapshot, seat: Size, certificate: Size, camera: Camera) -> F64 {
  claim if fits_stage(snapshot, camera) and seat < 4 {
    is_on_ribbon(result, snapshot, certificate, camera)
  }

  dates = snapshot.site.certificates[certificate]
  ahead = places_ahead(snapshot, seat, certificate)
  in_queue = camera.x(min(snapshot.now, dates.expires)) - (ahead + 0.5) * camera.seat_width
  at_start = camera.x(dates.issued) + (F64(seat) + 0.5) * camera.seat_width
  spec ribbon = span(snapshot, certificate, camera)
  prove if fits_stage(snapshot, camera) and seat < 4 and snapshot.now >= dates.issued + 6 * hour {
    ribbon.left < at_start < ribbon.right and in_queue < ribbon.right
  } by {
    prove 9.0 <= (ahead + 0.5) * camera.seat_width <= 400.0
    prove 9.0 <= (F64(seat) + 0.5) * camera.seat_width <= 220.0
  }

  max(in_queue, at_start)
}

// Each later seat keeps a place in a ribbon's queue, and gives it up in the course of hopping off.
fn places_ahead(snapshot: Snapshot, seat: Size, certificate: Size) -> F64 {
  claim if snapshot.site.servers.size <= 4 { 0.0 <= result <= 5.0 }

  var places = 0.0
  for other in seat + 1..snapshot.site.servers.size {
    invariant if snapshot.site.servers.size <= 4 { 0.0 <= places <= 1.1 * F64(other) }

    hop = snapshot.moves.last_where(move => move.seat == other and move.from == certificate)
    places += if hop is some(move) { 1.0 - hop_progress(move.at, snapshot.now) } else { 1.0 }
  }

  places
}

// How far a hop has got, as the minutes that one of the usual length would take to get there.
fn minutes_flown(takeoff: Minute, now: Minute) -> Int {
  require takeoff <= now
  claim 0 <= result <= hop_time

  if now >= landing_time(takeoff) { return hop_time }
  (now - takeoff) * hop_time / (landing_time(takeoff) - takeoff)
}

fn hop_progress(takeoff: Minute, now: Minute) -> F64 {
  share_done(0, hop_time, minutes_flown(takeoff, now))
}

// From 0 when a motion starts, to 1 when it's over.
fn share_done(start: Minute, length: Int, now: Minute) -> F64 {
  F64((now - start).clamp(0, length)) / F64(length)
}

fn ease(done: F64) -> F64 { done * (2.0 - done) }

fn between(from: F64, to: F64, share: F64) -> F64 { from + (to - from) * share }
