import ./calendar { april, march }
import ./helpers { SiteNumber, Whim, acted_on, spelled }

// What came of each try, when they're all at one site.
fn outcomes(spelling: Str) -> List<Step> {
  all = spelled(spelling)
  events = script(all, all.list[0].pick.site).events
  events.filter(event => event.try_number is not none).map(event => event.step)
}

test "a copy fails from the season's failure until its success, and only on that server" {
  (failed, cleared) = (march(11, 20), april(9, 20))
  expect [failed - 1, failed, cleared - 1, cleared].flat_map(at => outcomes("{at}.copy.mx-2"))
    == [:copied(1), :copy_failed(1), :copy_failed(1), :copied(1)]
  expect outcomes("20000.copy.mx-1,20000.reload.mx-2") == [:copied(0), :reloaded(1)]
}

test "so does a reload" {
  (failed, cleared) = (march(31, 14), april(13, 11))
  expect [failed - 1, failed, cleared - 1, cleared].flat_map(at => outcomes("{at}.reload.cdn-2"))
    == [:reloaded(1), :reload_failed(1), :reload_failed(1), :reloaded(1)]
  expect outcomes("50000.reload.cdn-4,50000.copy.cdn-2") == [:reloaded(3), :copied(1)]
}

test "a fix helps just if it's on that server, after the failure and before the retry" {
  expect outcomes("20000.copy.mx-2,20000.fix.mx-2,20000.copy.mx-2")
    == [:copy_failed(1), :fixed(1), :copied(1)]
  expect outcomes("15599.fix.mx-2,20000.fix.mx-1,20000.fix.cdn-2,20000.copy.mx-2").last()
    == :copy_failed(1)
}

test "a fix copies and reloads nothing" {
  fixed = at(spelled("50000.fix.mx-2,50000.fix.cdn-2"), 50000)
  expect fixed.map(snapshot => snapshot.site) == season.at(50000).map(snapshot => snapshot.site)
}

// The model is one server, acted out from README.md's rules for tries and causes. It shares no code
// with what it checks. Its files are their expiry times.
data Machine {
  newest: Minute,
  on_disk: Minute,
  serving: Minute,
  is_disk_full: Bool = false,
  is_config_bad: Bool = false,
}

type Turn = seasons(Step) | hers(tries.Action)

fn acted_out(all: Tries, pick: season.Pick, now: Minute) -> Machine {
  (own, first) = (season.scripts[pick.site].events, season.scripts[pick.site].first_expiry)
  turns = own
      .filter(event => event.step == :issued or event.step.seat() == pick.seat)
      .map(event => (event.at, Turn.seasons(event.step)))
    + all.list.filter(tried => tried.pick == pick).map(tried => (tried.at, Turn.hers(tried.action)))
  var machine = Machine { newest: first, on_disk: first, serving: first }
  for (minute, turn) in turns.filter(turn => turn.0 <= now).sorted_by(turn => turn.0) {
    match turn {
      :seasons(:issued) => machine.newest = minute + 90 * 1440
      :seasons(:copied(_)) => (machine.on_disk, machine.is_disk_full) = (machine.newest, false)
      :seasons(:reloaded(_)) => (machine.serving, machine.is_config_bad) = (machine.on_disk, false)
      :seasons(:copy_failed(_)) => machine.is_disk_full = true
      :seasons(:reload_failed(_)) => machine.is_config_bad = true
      :seasons(_) => panic("no other step of the season is about one server")
      :hers(:copy) => if not machine.is_disk_full { machine.on_disk = machine.newest }
      :hers(:reload) => if not machine.is_config_bad { machine.serving = machine.on_disk }
      :hers(:fix) => (machine.is_disk_full, machine.is_config_bad) = (false, false)
    }
  }

  machine
}

// Nothing changes between these.
fn moments(all: Tries, site: Size) -> List<Minute> {
  script(all, site).events.map(event => event.at)
}

test "any tries agree with a model of each server" (whims: List<Whim>, site: SiteNumber) {
  all = acted_on(whims, site)
  for now in moments(all, site) {
    snapshot = at(all, now)[site]
    models = snapshot.seats().map(seat => acted_out(all, season.Pick { site, seat }, now))
    for seat, model in models {
      expect now + snapshot.minutes_left(seat) == model.serving
      expect snapshot.site.certificates[snapshot.site.servers[seat].on_disk].expires
        == model.on_disk
      expect causes.needs_fix(snapshot.events, seat) == (model.is_disk_full or model.is_config_bad)
    }

    expect snapshot.site.is_finished()
      == models.all(model => model.serving != season.scripts[site].first_expiry)
  }
}

test "no try changes the past or another server, or costs any time" (
  whims: List<Whim>,
  site: SiteNumber,
  choice: u8,
) {
  all = acted_on(whims, site)
  if all.list.is_empty() { return }
  number = Int(choice) % all.list.size
  tried = all.list[number]
  var others = copy all
  others.remove(number)
  for now in moments(all, site) + [tried.at - 1] {
    (with_it, without) = (at(all, now), at(others, now))
    expect now >= tried.at or with_it == without
    for index, snapshot in with_it {
      for seat, server in snapshot.site.servers {
        expect snapshot.minutes_left(seat) >= without[index].minutes_left(seat)
        expect server.name == tried.pick.name() or server == without[index].site.servers[seat]
      }
    }
  }
}
