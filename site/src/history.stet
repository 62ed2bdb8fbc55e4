// What a site's events mean, for the claims to judge the code by. The replay goes forward and keeps
// state, whereas these look back and keep none. Don't make either call the other.
import ./calendar { Minute, day }
import ./replay { Event, Move }
import ./sites { Site, Step }

pub spec fn is_in_order(events: [Event]) -> Bool {
  every later in 0..events.size {
    every earlier in 0..later { events[earlier].at <= events[later].at }
  }
}

// Certificates are numbered as they're issued, and 0 is the one that the season begins with.
pub spec fn newest(events: [Event]) -> Int { events.count(event => event.step == :issued) }

// A server's disk has whatever was newest at its last successful copy.
pub spec fn on_disk(events: [Event], seat: Size) -> Int {
  copied = events.find_last_where(event => event.step == :copied(seat)) else return 0
  newest(events[..copied])
}

// It serves whatever was on its disk at its last successful reload.
pub spec fn serving(events: [Event], seat: Size) -> Int {
  reloaded = events.find_last_where(event => event.step == :reloaded(seat)) else return 0
  on_disk(events[..reloaded], seat)
}

// Whether a validation has failed with nothing issued since, however often it's been tried again.
pub spec fn is_blocked(events: [Event]) -> Bool {
  any i, event in events {
    event.step == :validation_failed and every later in events[i..] { later.step != :issued }
  }
}

// Whether a copy of the newest certificate to this server has failed.
pub spec fn has_failed_copy(events: [Event], seat: Size) -> Bool {
  any i, event in events {
    event.step == :copy_failed(seat) and newest(events[..i]) == newest(events)
  }
}

// Whether this server has failed to reload while it had the newest certificate on its disk.
pub spec fn has_failed_reload(events: [Event], seat: Size) -> Bool {
  any i, event in events {
    event.step == :reload_failed(seat) and on_disk(events[..i], seat) == newest(events)
  }
}

// Whether a step has failed in the season, and since then has neither worked there nor been fixed.
pub spec fn has_cause(events: [Event], seat: Size, failure: Step, success: Step) -> Bool {
  any i, event in events {
    event.step == failure and event.try_number is none and every later in events[i..] {
      later.step != :fixed(seat) and not (later.step == success and later.try_number is none)
    }
  }
}

pub spec fn copies_fail(events: [Event], seat: Size) -> Bool {
  has_cause(events, seat, :copy_failed(seat), :copied(seat))
}

pub spec fn reloads_fail(events: [Event], seat: Size) -> Bool {
  has_cause(events, seat, :reload_failed(seat), :reloaded(seat))
}

// This server's last reload, whether or not it worked, if that came after the latest renewal.
pub spec fn last_told_to_reload(events: [Event], seat: Size) -> Event? {
  i = try events.find_last_where(
    event => event.step == :reloaded(seat) or event.step == :reload_failed(seat)
  )
  if 0 < newest(events[..i]) == newest(events) { events[i] } else { none }
}

// Whether these events leave a site exactly like this one.
pub spec fn explains(events: [Event], site: Site) -> Bool {
  site.certificates.size == newest(events) + 1
    and every i, event in events {
      if event.step == :issued {
        certificate = site.certificates[newest(events[..i]) + 1]
        certificate.issued == event.at and certificate.expires == event.at + 90 * day
      }
    }
    and every seat, server in site.servers {
      server.on_disk == on_disk(events, seat) and server.serving == serving(events, seat)
    }
}

// Whether there's one move for each reload that changed what its server serves, and no other.
pub spec fn explains_moves(events: [Event], moves: [Move]) -> Bool {
  event = events.last() else return moves.is_empty()
  before = events[..events.size - 1]
  :reloaded(seat) = event.step else return explains_moves(before, moves)
  (from, to) = (serving(before, seat), serving(events, seat))
  if from == to { return explains_moves(before, moves) }
  move = moves.last() else return false
  move.at == event.at
    and move.seat == seat
    and move.from == from
    and move.to == to
    and explains_moves(before, moves[..moves.size - 1])
}

spec fn is_caught_up(events: [Event], seats: Size) -> Bool {
  every seat in 0..seats { serving(events, seat) == newest(events) }
}

// Whether `at` is the time of an event before which a server was behind, and since which none has
// been.
pub spec fn caught_up_at(events: [Event], seats: Size, at: Minute) -> Bool {
  any i, event in events {
    event.at == at
      and not is_caught_up(events[..i], seats)
      and every later in i + 1..=events.size { is_caught_up(events[..later], seats) }
  }
}

pub proof fn last_move_catches_up(events: [Event], moves: [Move], seats: Size) {
  require explains_moves(events, moves), every move in moves { move.seat < seats }

  claim if seats > 0 and newest(events) > 0 and is_caught_up(events, seats) {
    moves.last() is some(move) and caught_up_at(events, seats, move.at)
  }
}

spec fn is_served(events: [Event], seats: Size, certificate: Size) -> Bool {
  any seat in 0..seats { serving(events, seat) == certificate }
}

pub spec fn was_ever_served(events: [Event], seats: Size, certificate: Size) -> Bool {
  any done in 0..=events.size { is_served(events[..done], seats, certificate) }
}

// Whether `at` is the time of an event before which a server was on this certificate, and since
// which none has been.
pub spec fn left_at(events: [Event], seats: Size, certificate: Size, at: Int) -> Bool {
  any i, event in events {
    event.at == at
      and is_served(events[..i], seats, certificate)
      and every later in i + 1..=events.size { not is_served(events[..later], seats, certificate) }
  }
}

pub proof fn last_move_leaves(events: [Event], moves: [Move], seats: Size, certificate: Size) {
  require explains_moves(events, moves), every move in moves { move.seat < seats }
  require not is_served(events, seats, certificate)

  claim if moves.last_where(move => move.from == certificate) is some(last) {
    left_at(events, seats, certificate, last.at)
  } else {
    not was_ever_served(events, seats, certificate)
  }
}

pub proof fn has_moved_by(events: [Event], moves: [Move], seat: Size, at: Minute) {
  require explains_moves(events, moves), is_in_order(events)

  claim (any move in moves { move.seat == seat and move.at <= at })
    == any i, event in events { event.at <= at and serving(events[..i + 1], seat) > 0 }
}
