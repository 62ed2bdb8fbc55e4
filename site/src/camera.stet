// Turns times into pixels across the stage, and back.
import ./calendar { Minute, day }

const usual_seat_width = 50.0
const widest_seat = 62.0
const most_seats = 4.0

// A wide stage shows everything up to the last expiry. A narrow one keeps today in its middle.
const least_wide_width = 800.0
const days_to_last_expiry = 121.0
const narrow_day_width = 5.6

// `origin` is where the season's first minute falls.
pub data Camera { width: F64, origin: F64, day_width: F64, seat_width: F64, is_narrow: Bool }

pub fn Camera.new(width: F64, now: Minute) -> Camera {
  if width >= least_wide_width {
    seat_width = (width / 20.0).clamp(usual_seat_width, widest_seat)
    origin = most_seats * seat_width + 16.0
    day_width = (width - origin) / days_to_last_expiry
    return Camera { width, origin, day_width, seat_width, is_narrow: false }
  }

  // A full row of badges has to fit on either side of today's line.
  seat_width = min(usual_seat_width, width / (2.0 * most_seats))
  origin = width / 2.0 - in_days(now) * narrow_day_width
  Camera { width, origin, day_width: narrow_day_width, seat_width, is_narrow: true }
}

pub fn Camera.x(self, at: Minute) -> F64 { @origin + in_days(at) * @day_width }

pub fn Camera.time_at(self, x: F64) -> Minute {
  ((x - @origin) / @day_width * F64(day)).round().to_int() else panic("the position isn't finite")
}

fn in_days(at: Minute) -> F64 { F64(at) / F64(day) }
