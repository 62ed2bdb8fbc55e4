// How long each motion takes, on the season's clock.
import ./calendar { Minute, hour }
import ./season

pub const unroll_time = 12 * hour
pub const hop_time = 6 * hour

// A hop that the season's end would cut short is quicker, and lands then.
pub fn landing_time(takeoff: Minute) -> Minute { min(takeoff + hop_time, season.end) }
