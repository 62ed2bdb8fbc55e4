// Two servers, whose certificate has 30 days left when all of the steps happen.
fn site_after(steps: [Step]) -> Site {
  var site = Site(30 * day, ["a", "b"])
  for step in steps { site.apply(step, 0) }
  site
}

fn days_left(site: Site) -> List<Int> { [0, 1].map(seat => site.minutes_left(seat, 0) / day) }

test "issuing and copying change the paperwork, and not what's served" {
  site = site_after([:attempted, :issued, :copied(0), :copied(1)])
  expect days_left(site) == [30, 30]
  expect site.minutes_left_on_paper(0) == 90 * day
  expect site.is_renewed() and site.moved() == 0
}

test "a reload only helps if it works, and comes after the copy" {
  expect days_left(site_after([:issued, :reloaded(0), :copied(0)])) == [30, 30]
  expect days_left(site_after([:issued, :copy_failed(0), :reloaded(0)])) == [30, 30]
  expect days_left(site_after([:issued, :copied(0), :reload_failed(0)])) == [30, 30]
  expect days_left(site_after([:issued, :copied(0), :reloaded(1)])) == [30, 30]
  expect days_left(site_after([:issued, :copied(0), :reloaded(0)])) == [90, 30]
}

test "a renewal is finished by its last server" {
  expect not site_after([]).is_finished()
  var site = site_after([:issued, :copied(0), :copied(1), :reloaded(0)])
  expect not site.is_finished() and site.minutes_left_as_served(0) == 30 * day
  site.apply(:reloaded(1), 0)
  expect site.is_finished() and site.minutes_left_as_served(0) == 90 * day
}

test "loading the file of an earlier renewal doesn't count toward a later one" {
  site = site_after([:issued, :copied(0), :issued, :copied(1), :reloaded(0), :reloaded(1)])
  expect site.servers.map(server => server.serving) == [1, 2]
  expect site.moved() == 1 and not site.is_finished()
}
