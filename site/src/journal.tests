import ./helpers { pair_with }
import ./sites { Step }

test "each motion is over before the next event, so stepping never skips one" {
  events = season.scripts.flat_map(script => script.events)
  for event in events {
    expect not events.any(other => event.at < other.at <= stop_for(event))
  }
}

test "a reload is logged by what it did, even among others of the same minute" {
  steps: List<Step> = [:reloaded(0), :issued, :reloaded(0), :copied(0), :reloaded(0), :reloaded(0)]
  log = entries([pair_with(steps.map(step => (0, step))).at(0)]).reversed()
  expect [0, 2, 4, 5].map(i => log[i].text) == [
    "a reloaded, with nothing new",
    "a reloaded the old file",
    "a reloaded and moved",
    "a reloaded, with nothing new",
  ]
  expect log.map(entry => entry.is_trouble) == [false, false, true, false, false, false]
}

test "Your turn is one stop, even with a try in that minute or a hop across it" {
  tried = helpers.spelled("80600.reload.cdn-4,80640.copy.cdn-4")
  expect [71460, 80639, 80640].map(now => next_stop(tried, now)) == [80640, 80640, 80960]
  expect [80960, 80641, 80640].map(now => previous_stop(tried, now)) == [80640, 80640, 71460]
}
