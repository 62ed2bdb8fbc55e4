// The moments to stop at when stepping through the season by event.
import ./calendar { Minute }
import ./durations { landing_time, unroll_time }
import ./replay { Event }
import ./rerun
import ./season
import ./story { your_turn }
import ./tries { Tries }

// An event is best seen once its ribbon has unrolled, or its owl has landed.
pub fn stop_for(event: Event) -> Minute {
  match event.step {
    :issued => event.at + unroll_time
    :reloaded(_) | :reload_failed(_) => landing_time(event.at)
    else => event.at
  }
}

// Stepping over "Your turn" would give away its answer.
fn stops(tried: Tries) -> List<Minute> {
  at_events = rerun.at(tried, season.end).flat_map(snapshot => snapshot.events.map(stop_for))
  (at_events + [your_turn]).sorted()
}

pub fn next_stop(tried: Tries, now: Minute) -> Minute {
  claim if now < your_turn { now < result <= your_turn }

  stops(tried).first_where(stop => stop > now) else season.end
}

pub fn previous_stop(tried: Tries, now: Minute) -> Minute {
  claim if now > your_turn { your_turn <= result < now }

  stops(tried).last_where(stop => stop < now) else 0
}
