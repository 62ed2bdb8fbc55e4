test "each motion is over before the next event, so stepping never skips one" {
  events = season.scripts.flat_map(script => script.events)
  for event in events {
    expect not events.any(other => event.at < other.at <= stop_for(event))
  }
}
