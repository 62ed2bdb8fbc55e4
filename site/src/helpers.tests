import ./calendar { day }
import ./replay { Event, Script }
import ./sites { Step }

// Two servers, whose first certificate expires on day 30. Each step comes with its day.
pub fn pair_with(steps: [(Int, Step)]) -> Script {
  events = steps.map(((days, step)) => Event { at: days * day, step })
  Script { host: "pair.example", first_expiry: 30 * day, servers: ["a", "b"], events }
}
