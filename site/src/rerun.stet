// The season as it goes with some tries in it. Their outcomes are worked out afresh each time, so
// it can't matter what was tried and removed on the way.
import ./calendar { Minute }
import ./causes
import ./history
import ./replay { Event, Script, Snapshot }
import ./season
import ./sites { Step }
import ./tries { Tries, Try }
import ./weaving { is_woven }

pub fn at(all: Tries, now: Minute) -> List<Snapshot> {
  claim result.size == season.scripts.size
  claim every site, snapshot in result { weaving.shows(snapshot, all, site, now) }

  List.filled_by(season.scripts.size, site => site_at(all, site, now))
}

fn site_at(all: Tries, site: Size, now: Minute) -> Snapshot {
  claim weaving.shows(result, all, site, now)

  woven = script(all, site)
  proof weaving.holds_so_far(woven.events, season.scripts[site].events, all.list, site, now)
  woven.at(now)
}

pub fn script(all: Tries, site: Size) -> Script {
  original = season.scripts[site]
  Script { ..original, events: weave(original.events, all.list, site) }
}

// Puts a site's tries among its own events, which come first within a minute.
fn weave(own: [Event], list: [Try], site: Size) -> List<Event> {
  proved require history.is_in_order(own), tries.is_by_time(list)
  claim is_woven(result, own, list, site)

  var events = List<Event>(), done: Size = 0, number: Size = 0
  while done < own.size or number < list.size {
    invariant done <= own.size and number <= list.size
    invariant is_woven(events, own[..done], list[..number], site)
    invariant done == 0 or number == list.size or own[done - 1].at <= list[number].at
    invariant number == 0 or done == own.size or list[number - 1].at < own[done].at

    if number == list.size or (done < own.size and own[done].at <= list[number].at) {
      events.push(own[done])
      done += 1
    } else {
      if list[number].pick.site == site { events.push(outcome(events, list[number], number)) }
      number += 1
    }
  }

  events
}

// A try's outcome is the event that comes of it, when it follows these.
fn outcome(before: [Event], tried: Try, number: Size) -> Event {
  claim weaving.is_outcome(result, before, tried, number)

  seat = tried.pick.seat
  (step, cause): (Step, Event?) = match tried.action {
    :copy => (:copied(seat), causes.of_copy(before, seat))
    :reload => (:reloaded(seat), causes.of_reload(before, seat))
    :fix => (:fixed(seat), none)
  }

  if cause is some(failure) { return Event { ..failure, at: tried.at, try_number: number } }
  Event { at: tried.at, step, try_number: number }
}
