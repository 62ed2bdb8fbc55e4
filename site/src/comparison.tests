import ./calendar { april, hour }
import ./helpers { spelled }

test "no later certificate expires within the season" {
  expect season.at(season.end)
    .all(snapshot => snapshot.site.certificates[1..].all(later => later.expires > season.end))
}

test "the time down is counted only so far, and stops when the server comes back" {
  expiry = april(17, 22)
  all = spelled("{expiry + 2 * hour}.reload.shop-3")
  rows = [-1, 0, hour, 3 * hour, 99 * hour].flat_map(later => of_touched_sites(all, expiry + later))
  expect rows.map(row => "{row.with_tries.downtime}, {row.without.downtime}") == [
    "Never down, Never down",
    "Just went down, Just went down",
    "Down for 1 h, Down for 1 h",
    "Down for 2 h, Down for 3 h",
    "Down for 2 h, Down for 35 h",
  ]
}

test "each site that's touched is compared once, even before its first try" {
  all = spelled("5.fix.cdn-1,6.copy.cdn-2,7.copy.api-1")
  expect of_touched_sites(all, 0).map(row => row.site) == [1, 4]
}
