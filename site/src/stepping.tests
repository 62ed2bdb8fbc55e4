import ./helpers { spelled }

test "each motion is over before the next event, so stepping never skips one" {
  events = season.scripts.flat_map(script => script.events)
  for event in events {
    expect not events.any(other => event.at < other.at <= stop_for(event))
  }
}

test "Your turn is one stop, even with a try in that minute or a hop across it" {
  tried = spelled("80600.reload.cdn-4,80640.copy.cdn-4")
  expect [71460, 80639, 80640].map(now => next_stop(tried, now)) == [80640, 80640, 80960]
  expect [80960, 80641, 80640].map(now => previous_stop(tried, now)) == [80640, 80640, 71460]
}
