import ./calendar { day, hour }
import ./replay { Event, Script, Snapshot }
import ./season { Pick }
import ./sites { Step }
import ./tries { Action, Tries, Try }

// Two servers, whose first certificate expires on day 30. Each step comes with its day.
pub fn pair_with(steps: [(Int, Step)]) -> Script {
  events = steps.map(((days, step)) => Event { at: days * day, step })
  Script { host: "pair.example", first_expiry: 30 * day, servers: ["a", "b"], events }
}

// The same pair just after these steps, which all come in the season's first minute.
pub fn pair_after(steps: [Step]) -> Snapshot { pair_with(steps.map(step => (0, step))).at(0) }

pub fn spelled(spelling: Str) -> Tries {
  tries.parse(spelling) else panic("the tries are misspelled")
}

pub table Timing | minutes: Int {
  just_before    | -1
  same_minute    | 0
  just_after     | 1
  mid_hop        | 4 * hour
  days_later     | 3 * day
}

// A try to generate. It comes close to one of its site's events, since that's where order matters.
pub data Whim { event: u8, timing: Timing, action: Action, seat: u8 }

pub type SiteNumber = Size where it <= 4

pub fn acted_on(whims: [Whim], site: Size) -> Tries {
  script = season.scripts[site]
  var all = Tries()
  for whim in whims {
    at = script.events[Int(whim.event) % script.events.size].at + whim.timing.minutes
    pick = Pick { site, seat: Int(whim.seat) % script.servers.size }
    _ = all.add(Try { at, action: whim.action, pick })
  }

  all
}
