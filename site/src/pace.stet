// How fast the season goes by.
import ./calendar { Minute, day, hour }
import ./durations { hop_time }
import ./rerun
import ./tries { Tries }

pub table Speed | label: Str | hours_a_second: Int {
  half          | "½×"       | 9
  normal        | "1×"       | 18
  double        | "2×"       | 36
  fastest       | "4×"       | 72
}

const slow_motion_divisor = 3

pub fn minutes_a_second(speed: Speed, tried: Tries, now: Minute) -> Int {
  usual = speed.hours_a_second * hour
  if is_slow_motion(tried, now) { usual / slow_motion_divisor } else { usual }
}

// A server's last day would go by in a blink, so the replay slows until it has landed safely.
pub fn is_slow_motion(tried: Tries, now: Minute) -> Bool {
  is_on_the_brink(tried, now) or is_on_the_brink(tried, now - hop_time)
}

fn is_on_the_brink(tried: Tries, now: Minute) -> Bool {
  rerun.at(tried, now)
    .any(snapshot => snapshot.site.minutes_left_as_served(now) is some(left) and left < day)
}
