// What it means for tries to be woven into a site's events, for the claims to judge the code by,
// and the proof that no try does any harm. Like history.stet, it looks back where the code goes
// forward.
import ./calendar { Minute, day }
import ./history { copies_fail, newest, on_disk, reloads_fail, serving }
import ./replay { Event, Snapshot }
import ./season { Pick }
import ./tries { Tries, Try, is_by_time }

// Whether `events` has all of a site's `own`, an outcome for each of its tries, and nothing else.
// They're in the order of time, and within a minute its own come first.
pub spec fn is_woven(events: [Event], own: [Event], list: [Try], site: Size) -> Bool {
  tried = list.last() else return events == own
  if ends_later(own, tried) {
    return events.last() == own.last()
      and is_woven(events[..events.size - 1], own[..own.size - 1], list, site)
  }

  earlier = list[..list.size - 1]
  if tried.pick.site != site { return is_woven(events, own, earlier, site) }
  event = events.last() else return false
  before = events[..events.size - 1]
  is_outcome(event, before, tried, earlier.size) and is_woven(before, own, earlier, site)
}

spec fn ends_later(own: [Event], tried: Try) -> Bool {
  own.last() is some(event) and event.at > tried.at
}

// A try fails just while that step has a cause, and then gives the season's reason.
pub spec fn is_outcome(event: Event, before: [Event], tried: Try, number: Size) -> Bool {
  seat = tried.pick.seat
  event.at == tried.at
    and event.try_number == number
    and event.step == match tried.action {
      :copy => if copies_fail(before, seat) { :copy_failed(seat) } else { :copied(seat) }
      :reload => if reloads_fail(before, seat) { :reload_failed(seat) } else { :reloaded(seat) }
      :fix => :fixed(seat)
    }
    and if event.step is :copy_failed(_) | :reload_failed(_) {
      before.last_where(other => other.step == event.step and other.try_number is none)
          is some(failure)
        and event.note == failure.note
    } else {
      event.note == ""
    }
}

// Whether this is one of the season's sites at this minute, with these tries.
pub spec fn shows(snapshot: Snapshot, all: Tries, site: Size, now: Minute) -> Bool {
  script = season.scripts.get(site) else return false
  snapshot.now == now
    and snapshot.site.servers.size == script.servers.size
    and snapshot.site.certificates[0].expires == script.first_expiry
    and is_woven(snapshot.events, happened(script.events, now), made(all.list, now), site)
}

spec fn happened(events: [Event], now: Minute) -> [Event] {
  events.filter(event => event.at <= now)
}

spec fn made(list: [Try], now: Minute) -> [Try] { list.filter(tried => tried.at <= now) }

spec fn served_until(snapshot: Snapshot, seat: Size) -> Minute {
  snapshot.site.certificates[serving(snapshot.events, seat)].expires
}

// This compares any tries with the same ones but for one, so it covers what that try does to the
// outcomes of later ones.
pub proof fn no_try_does_harm(
  with_it: Snapshot,
  without: Snapshot,
  all: Tries,
  others: Tries,
  number: Size,
  pick: Pick,
  now: Minute,
) {
  require number < all.list.size, others.list == all.list[..number] + all.list[number + 1..]
  require shows(with_it, all, pick.site, now), shows(without, others, pick.site, now)
  require pick.seat < with_it.site.servers.size

  spec tried = all.list[number]
  claim if now < tried.at { with_it.events == without.events }
  claim if pick != tried.pick {
    with_it.site.servers[pick.seat].on_disk == without.site.servers[pick.seat].on_disk
      and with_it.site.servers[pick.seat].serving == without.site.servers[pick.seat].serving
      and served_until(with_it, pick.seat) == served_until(without, pick.seat)
  }

  claim served_until(with_it, pick.seat) >= served_until(without, pick.seat)

  own = happened(season.scripts[pick.site].events, now)
  (list, fewer) = (made(all.list, now), made(others.list, now))
  one_fewer_so_far(all.list, others.list, number, now)
  if now < tried.at {
    has_one_weave(with_it.events, without.events, own, list, pick.site)
  } else {
    one_more_try(with_it.events, without.events, own, list, fewer, number, pick)
  }

  // No try issues anything, so a certificate's number means the same dates on both sides.
  keeps_issues(without.events, own, fewer, pick.site)
  keeps_issues(with_it.events, own, list, pick.site)
  later_lasts_longer(with_it, without, pick.seat)
}

proof fn one_fewer_so_far(list: [Try], others: [Try], number: Size, now: Minute) {
  require is_by_time(list), number < list.size, others == list[..number] + list[number + 1..]

  spec so_far = made(list, now)
  claim if now < list[number].at {
    made(others, now) == so_far
  } else {
    number < so_far.size
      and so_far[number] == list[number]
      and made(others, now) == so_far[..number] + so_far[number + 1..]
  }

  prove now < list[number].at or made(list[..number], now) == list[..number]
}

proof fn later_lasts_longer(one: Snapshot, other: Snapshot, seat: Size) {
  require seat < one.site.servers.size, seat < other.site.servers.size, one.now == other.now
  require one.site.certificates[0].expires == other.site.certificates[0].expires
  require issues(one.events) == issues(other.events)
  require every issue in issues(one.events) {
    one.site.certificates[0].expires <= issue.at + 90 * day
  }

  spec lead = serving(one.events, seat) - serving(other.events, seat)
  claim if lead >= 0 { served_until(one, seat) >= served_until(other, seat) }
  claim if lead == 0 { served_until(one, seat) == served_until(other, seat) }

  dates_by_issue(one, serving(one.events, seat))
  dates_by_issue(other, serving(other.events, seat))
  (renewals, earlier, later) =
    (issues(one.events), serving(other.events, seat), serving(one.events, seat))
  prove history.is_in_order(renewals)
  prove 0 <= earlier <= renewals.size and 0 <= later <= renewals.size
  prove earlier == 0 or served_until(other, seat) == renewals[earlier - 1].at + 90 * day
  prove later == 0 or served_until(one, seat) == renewals[later - 1].at + 90 * day
  prove if 0 < earlier <= later { renewals[earlier - 1].at <= renewals[later - 1].at }
}

pub proof fn holds_so_far(events: [Event], own: [Event], list: [Try], site: Size, now: Minute) {
  require is_woven(events, own, list, site), history.is_in_order(own), is_by_time(list)

  claim is_woven(happened(events, now), happened(own, now), made(list, now), site)
  claim if (every event in own { event.at <= now }) and (every tried in list { tried.at <= now }) {
    happened(events, now) == events
  }

  last = list.last() else return
  if ends_later(own, last) {
    holds_so_far(events[..events.size - 1], own[..own.size - 1], list, site, now)
  } else if last.pick.site != site {
    holds_so_far(events, own, list[..list.size - 1], site, now)
  } else {
    holds_so_far(events[..events.size - 1], own, list[..list.size - 1], site, now)
  }
}

// The harm is a card that finds another server's event, or one of the season's, by its try's
// number.
pub proof fn a_try_is_found_by_its_number(
  snapshot: Snapshot,
  all: Tries,
  number: Size,
  now: Minute,
) {
  require number < all.list.size, shows(snapshot, all, all.list[number].pick.site, now)

  spec tried = all.list[number]
  claim (any event in snapshot.events { event.try_number == number }) == (tried.at <= now)
  claim every event in snapshot.events {
    if event.try_number == number {
      event.at == tried.at and event.step.seat() == tried.pick.seat
    }
  }

  own = happened(season.scripts[tried.pick.site].events, now)
  one_fewer_so_far(all.list, all.list[..number] + all.list[number + 1..], number, now)
  numbers_its_tries(snapshot.events, own, made(all.list, now), tried.pick.site, number)
}

proof fn numbers_its_tries(events: [Event], own: [Event], list: [Try], site: Size, number: Size) {
  require is_woven(events, own, list, site), every event in own { event.try_number is none }

  claim (any event in events { event.try_number == number })
    == (number < list.size and list[number].pick.site == site)
  claim every event in events {
    if event.try_number == number {
      event.at == list[number].at and event.step.seat() == list[number].pick.seat
    }
  }

  last = list.last() else return
  if ends_later(own, last) {
    numbers_its_tries(events[..events.size - 1], own[..own.size - 1], list, site, number)
  } else if last.pick.site != site {
    numbers_its_tries(events, own, list[..list.size - 1], site, number)
  } else {
    numbers_its_tries(events[..events.size - 1], own, list[..list.size - 1], site, number)
  }
}

proof fn has_one_weave(events: [Event], rival: [Event], own: [Event], list: [Try], site: Size) {
  require is_woven(events, own, list, site), is_woven(rival, own, list, site)

  claim events == rival

  last = list.last() else return
  if ends_later(own, last) {
    has_one_weave(
      events[..events.size - 1],
      rival[..rival.size - 1],
      own[..own.size - 1],
      list,
      site,
    )
  } else if last.pick.site != site {
    has_one_weave(events, rival, own, list[..list.size - 1], site)
  } else {
    has_one_weave(
      events[..events.size - 1],
      rival[..rival.size - 1],
      own,
      list[..list.size - 1],
      site,
    )
  }
}

// Whether a server's files are at least as new after `events`, and no more stands in its way.
spec fn is_no_worse(events: [Event], rival: [Event], seat: Size) -> Bool {
  newest(events) == newest(rival)
    and on_disk(events, seat) >= on_disk(rival, seat)
    and serving(events, seat) >= serving(rival, seat)
    and (copies_fail(rival, seat) or not copies_fail(events, seat))
    and (reloads_fail(rival, seat) or not reloads_fail(events, seat))
}

proof fn one_more_try(
  with_it: [Event],
  without: [Event],
  own: [Event],
  list: [Try],
  fewer: [Try],
  number: Size,
  pick: Pick,
) {
  require is_by_time(list), number < list.size, fewer == list[..number] + list[number + 1..]
  require is_woven(with_it, own, list, pick.site), is_woven(without, own, fewer, pick.site)

  claim is_no_worse(with_it, without, pick.seat)
  claim list[number].pick == pick or is_no_worse(without, with_it, pick.seat)

  (last, earlier) = (list[list.size - 1], list[..list.size - 1])
  last_event(with_it, pick.seat)
  last_event(without, pick.seat)
  if ends_later(own, last) {
    one_more_try(
      with_it[..with_it.size - 1],
      without[..without.size - 1],
      own[..own.size - 1],
      list,
      fewer,
      number,
      pick,
    )
  } else if number < earlier.size and last.pick.site != pick.site {
    one_more_try(with_it, without, own, earlier, fewer[..fewer.size - 1], number, pick)
  } else if number < earlier.size {
    one_more_try(
      with_it[..with_it.size - 1],
      without[..without.size - 1],
      own,
      earlier,
      fewer[..fewer.size - 1],
      number,
      pick,
    )
  } else if last.pick.site != pick.site {
    has_one_weave(with_it, without, own, earlier, pick.site)
  } else {
    has_one_weave(with_it[..with_it.size - 1], without, own, earlier, pick.site)
  }
}

// What the last of these events did to a server.
proof fn last_event(events: [Event], seat: Size) {
  claim if events.last() is some(event) {
    (before, step, is_own) = (events[..events.size - 1], event.step, event.try_number is none)
    serving(before, seat) <= on_disk(before, seat) <= newest(before)
      and newest(events) == newest(before) + if step == :issued { 1 } else { 0 }
      and on_disk(events, seat)
        == if step == :copied(seat) { newest(before) } else { on_disk(before, seat) }
      and serving(events, seat)
        == if step == :reloaded(seat) { on_disk(before, seat) } else { serving(before, seat) }
      and copies_fail(events, seat)
        == ((is_own and step == :copy_failed(seat))
          or (copies_fail(before, seat)
            and step != :fixed(seat)
            and not (is_own and step == :copied(seat))))
      and reloads_fail(events, seat)
        == ((is_own and step == :reload_failed(seat))
          or (reloads_fail(before, seat)
            and step != :fixed(seat)
            and not (is_own and step == :reloaded(seat))))
  }
}

spec fn issues(events: [Event]) -> [Event] { events.filter(event => event.step == :issued) }

proof fn keeps_issues(events: [Event], own: [Event], list: [Try], site: Size) {
  require is_woven(events, own, list, site)

  claim issues(events) == issues(own)

  last = list.last() else return
  if ends_later(own, last) {
    keeps_issues(events[..events.size - 1], own[..own.size - 1], list, site)
  } else if last.pick.site != site {
    keeps_issues(events, own, list[..list.size - 1], site)
  } else {
    keeps_issues(events[..events.size - 1], own, list[..list.size - 1], site)
  }
}

proof fn dates_by_issue(snapshot: Snapshot, certificate: Int) {
  claim if 0 < certificate < snapshot.site.certificates.size {
    snapshot.site.certificates[certificate].expires
      == issues(snapshot.events)[certificate - 1].at + 90 * day
  }

  if 0 < certificate <= newest(snapshot.events) { finds_issue(snapshot.events, certificate) }
}

proof fn finds_issue(events: [Event], certificate: Int) {
  require 0 < certificate <= newest(events)

  claim any i, event in events {
    event.step == :issued
      and newest(events[..i]) + 1 == certificate
      and event == issues(events)[certificate - 1]
  }

  before = events[..events.size - 1]
  if certificate <= newest(before) { finds_issue(before, certificate) }
}
