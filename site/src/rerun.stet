// The season as it goes with some tries in it. Their outcomes are worked out afresh each time, so
// it can't matter what was tried and removed on the way.
import ./calendar { Minute }
import ./causes
import ./history
import ./replay { Event, Script, Snapshot }
import ./season
import ./sites { Step }
import ./tries { Tries, Try }

pub fn at(all: Tries, now: Minute) -> List<Snapshot> {
  List.filled_by(season.scripts.size, site => script(all, site).at(now))
}

pub fn script(all: Tries, site: Size) -> Script {
  original = season.scripts[site]
  Script { ..original, events: weave(original.events, all.list, site) }
}

// Puts a site's tries among its own events, which come first within a minute.
fn weave(own: [Event], list: [Try], site: Size) -> List<Event> {
  var events = List<Event>(), done: Size = 0
  for number, tried in list {
    while done < own.size and own[done].at <= tried.at {
      events.push(own[done])
      done += 1
    }

    if tried.pick.site == site { events.push(outcome(events, tried, number)) }
  }

  events.extend(own[done..])
  events
}

// What comes of a try that follows these events.
pub fn outcome(before: [Event], tried: Try, number: Size) -> Event {
  spec target = tried.pick.seat
  claim result.at == tried.at and result.try_number == number
  claim result.step == match tried.action {
    :copy => if history.copies_fail(before, target) {
      :copy_failed(target)
    } else {
      :copied(target)
    }
    :reload => if history.reloads_fail(before, target) {
      :reload_failed(target)
    } else {
      :reloaded(target)
    }
    :fix => :fixed(target)
  }

  // It fails for the same reason that the season's step did.
  claim if result.step is :copy_failed(_) | :reload_failed(_) {
    before.last_where(event => event.step == result.step and event.try_number is none)
        is some(failure)
      and result.note == failure.note
  }

  seat = tried.pick.seat
  (step, cause): (Step, Event?) = match tried.action {
    :copy => (:copied(seat), causes.of_copy(before, seat))
    :reload => (:reloaded(seat), causes.of_reload(before, seat))
    :fix => (:fixed(seat), none)
  }

  if cause is some(failure) { return Event { ..failure, at: tried.at, try_number: number } }
  Event { at: tried.at, step, try_number: number }
}
