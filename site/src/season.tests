import ./calendar { day, hour }

test "each site's events are in order, inside the season, and renew it once" {
  for script in scripts {
    times = script.events.map(event => event.at)
    expect times == times.sorted() and times.all(time => 0 < time < end)
    expect script.events.count(event => event.step == :issued) == 1
  }
}

// Its lane and its cards would go on describing the first renewal, however the second was going.
test "no site begins a second renewal" {
  for snapshot in at(end) {
    expect not snapshot.since_renewal().any(event => event.step is :attempted | :validation_failed)
  }
}

test "each site fits the stage, and its first ribbon is out before the season opens" {
  expect scripts.all(script => script.servers.size <= 4 and 0 < script.first_expiry < 89 * day)
}

test "the season has two safe renewals, a near miss, an outage and a loose end" {
  expect at(end).map(snapshot => snapshot.fate(0)) == [
    :retired(28 * day + 5 * hour),
    :retired(11 * day + 9 * hour),
    :retired(6 * hour),
    :failed(35 * hour),
    :failing(45 * hour),
  ]
  expect loose_end().at(april(26, 0)).fate(0) == :in_date
}

test "the shop goes down 30 days after it was renewed, with 60 left on paper" {
  shop = outage().at(april(17, 22))
  expect [0, 1, 2, 3].map(seat => shop.is_down(seat)) == [false, false, true, false]
  expect shop.renewed_at() == shop.now - 30 * day
  expect shop.site.minutes_left_on_paper(shop.now) == 60 * day
}

test "mx-2's earlier reloads don't move it when its file arrives, and its next one does" {
  held = [april(9, 19), april(9, 20), april(9, 23) - 1, april(9, 23)].map(
    now => near_miss().at(now).site.servers[1]
  )
  expect held.map(server => (server.on_disk, server.serving)) == [(0, 0), (1, 0), (1, 0), (1, 1)]
}
