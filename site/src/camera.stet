// Turns times into pixels across the stage, and back.
import ./calendar { Minute, day }

const usual_seat_width = 50.0
const widest_seat = 62.0
const most_seats = 4.0

// A wide stage shows everything up to the last expiry. A narrow one keeps today in its middle.
const least_wide_width = 800.0
const days_to_last_expiry = 121.0
const narrow_day_width = 5.6

// A narrow stage's lanes are too tall for a projector, so there the days are squeezed instead.
const least_projected_width = 640.0

// `origin` is where the season's first minute falls.
pub data Camera { width: F64, origin: F64, day_width: F64, seat_width: F64, is_narrow: Bool }

// The proofs about pixels cover these widths, and over nine years either side of the season.
pub spec fn is_usual_width(width: F64) -> Bool { 200.0 <= width <= 10_000.0 }

pub spec fn is_usual_time(at: Minute) -> Bool { -5_000_000 <= at <= 5_000_000 }

pub spec fn Camera.is_usual(self) -> Bool {
  @origin.abs() <= 100_000.0
    and 3.5 <= @day_width <= 100.0
    and 20.0 <= @seat_width <= 62.0
    and (@day_width >= 4.0 or @seat_width <= 50.0)
}

pub fn Camera.new(width: F64, now: Minute, is_projected: Bool = false) -> Camera {
  claim if is_usual_width(width) and is_usual_time(now) { result.is_usual() }

  if width >= least_wide_width or (is_projected and width >= least_projected_width) {
    seat_width = (width / 20.0).clamp(usual_seat_width, widest_seat)
    origin = most_seats * seat_width + 16.0
    day_width = (width - origin) / days_to_last_expiry
    return Camera { width, origin, day_width, seat_width, is_narrow: false }
  }

  // A full row of owls has to fit on either side of today's line.
  seat_width = min(usual_seat_width, width / (2.0 * most_seats))
  origin = width / 2.0 - in_days(now) * narrow_day_width
  Camera { width, origin, day_width: narrow_day_width, seat_width, is_narrow: true }
}

pub fn Camera.x(self, at: Minute) -> F64 {
  claim if @is_usual() and is_usual_time(at) { result.abs() <= 1_000_000.0 }

  @origin + in_days(at) * @day_width
}

// How many pixels apart two times are. A thousandth of one allows for rounding.
pub proof fn spacing(camera: Camera, earlier: Minute, later: Minute) {
  require camera.is_usual(), is_usual_time(earlier), is_usual_time(later), earlier <= later

  spec gap = camera.x(later) - camera.x(earlier)
  claim gap >= -0.001
  claim if later - earlier <= day { gap <= 101.0 }
  claim if later - earlier >= 90 * day { gap >= 314.0 and (camera.day_width < 4.0 or gap >= 359.0) }
}

pub fn Camera.time_at(self, x: F64) -> Minute {
  ((x - @origin) / @day_width * F64(day)).round().to_int() else panic("the position isn't finite")
}

fn in_days(at: Minute) -> F64 { F64(at) / F64(day) }
