// Works out any moment of a site's season. Each one is replayed from the very start, and nothing is
// ever undone, so it can't matter how the moment was reached.
import ./calendar { Minute }
import ./history
import ./sites { Site, Step }

// `note` tells the story behind the step, if it has one. An event that came of a try has that try's
// position in the list, and the season's own have none.
pub data Event { at: Minute, step: Step, note: Text = "", try_number: Size? = none }

// All that happens to one site, in the order of time. Events of one minute happen as they're
// listed.
pub data Script { host: Text, first_expiry: Minute, servers: List<Text>, events: List<Event> }
  where every i in 1..events.size { events[i - 1].at <= events[i].at },
    every event in events {
      if event.step.seat() is some(seat) { seat < servers.size }
    }

// A reload that took a server from one certificate to another.
pub data Move { at: Minute, seat: Size, from: Size, to: Size }

// A site at one moment, and its past.
pub type Snapshot {
  pub readonly host: Text,
  pub readonly now: Minute,
  pub readonly site: Site,
  pub readonly events: List<Event>,
  pub readonly moves: List<Move>,
}
  // Nothing of the future is in it, and its past is in order.
  claim every event in @events { event.at <= @now }
  claim history.is_in_order(@events)
  // Its certificates, and what each server holds and serves, are just what its events add up to.
  claim history.explains(@events, @site)
  claim history.explains_moves(@events, @moves)
  claim every move in @moves {
    move.seat < @site.servers.size and move.from < @site.servers[move.seat].serving
  }

pub fn Script.at(self, now: Minute) -> Snapshot {
  claim result.now == now and result.events == @events.filter(event => event.at <= now)
  claim result.site.certificates[0].expires == @first_expiry
  claim result.site.servers.size == @servers.size
  claim every seat, server in result.site.servers { server.name == @servers[seat] }

  events = @events.filter(event => event.at <= now)
  var site = Site(@first_expiry, @servers), moves = List<Move>()
  for done, event in events {
    invariant history.explains(events[..done], site)
    invariant history.explains_moves(events[..done], moves)
    invariant site.certificates[0].expires == @first_expiry and site.servers.size == @servers.size
    invariant every seat, server in site.servers { server.name == @servers[seat] }

    if move_made_by(event, site) is some(move) { moves.push(move) }
    site.apply(event.step, event.at)
  }

  Snapshot { host: @host, now, site, events, moves }
}

// There are two harms: a server that moves on the strength of a reload from before its copy, and
// one that's shown as stuck although every step was done in order.
pub proof fn moves_by_issue_copy_and_reload(snapshot: Snapshot, seat: Size) {
  require seat < snapshot.site.servers.size

  spec events = snapshot.events

  claim (snapshot.site.servers[seat].serving > 0) == any reloaded in 0..events.size {
    events[reloaded].step == :reloaded(seat) and any copied in 0..reloaded {
      events[copied].step == :copied(seat)
        and any issued in 0..copied { events[issued].step == :issued }
    }
  }
}

fn move_made_by(event: Event, site: Site) -> Move? {
  :reloaded(seat) = event.step else return none
  server = site.servers[seat]
  if server.on_disk == server.serving { return none }
  Move { at: event.at, seat, from: server.serving, to: server.on_disk }
}

// When the newest certificate was issued, if that was a renewal.
pub fn Snapshot.renewed_at(self) -> Minute? {
  claim result == @events.last_where(event => event.step == :issued)?.at

  if @site.is_renewed() { @site.certificates[@site.newest()].issued } else { none }
}

// The events from the latest renewal on. There are none if there's been no renewal.
pub fn Snapshot.since_renewal(self) -> [Event] {
  spec start = @events.size - result.size
  claim start >= 0 and result == @events[start..]
  claim every i in 0..@events.size {
    (i >= start) == (0 < history.newest(@events) == history.newest(@events[..i + 1]))
  }

  issued = @events.find_last_where(event => event.step == :issued) else return []
  @events[issued..]
}

// The events from the copy that first brought that renewal's file to a server, if one has.
pub fn Snapshot.since_delivery(self, seat: Size) -> [Event] {
  spec start = @events.size - result.size
  claim start >= 0 and result == @events[start..]
  claim every i in 0..@events.size {
    (i >= start) == (0 < history.newest(@events) == history.on_disk(@events[..i + 1], seat))
  }

  events = @since_renewal()
  copied = events.find_where(event => event.step == :copied(seat)) else return []
  events[copied..]
}

// When the last server moved to the newest certificate, if they all have.
pub fn Snapshot.finished_at(self) -> Minute? {
  spec seats = @site.servers.size
  claim (result is not none) == (@site.is_finished() and seats > 0)
  claim if result is some(at) { history.caught_up_at(@events, seats, at) }

  proof history.last_move_catches_up(@events, @moves, @site.servers.size)
  if @site.is_finished() { @moves.last()?.at } else { none }
}

pub fn Snapshot.seats(self) -> List<Size> { List.filled_by(@site.servers.size, seat => seat) }

pub fn Snapshot.minutes_left(self, seat: Size) -> Int {
  claim @now + result == @site.certificates[history.serving(@events, seat)].expires

  @site.minutes_left(seat, @now)
}

pub fn Snapshot.is_down(self, seat: Size) -> Bool { @minutes_left(seat) <= 0 }

// How a certificate's working life ended, or that it hasn't. It's `unserved` while nobody is on it,
// unless it has been served and never can be again.
pub type Fate =
  | unserved
  | in_date
  | retired(minutes_to_spare: Int)
  | failing(minutes_so_far: Int)
  | failed(minutes: Int)

pub fn Snapshot.fate(self, certificate: Size) -> Fate {
  spec end = @site.certificates[certificate].expires
  spec seats = @site.servers.size
  spec is_served = any server in @site.servers { server.serving == certificate }

  // No ribbon is written off, and no outage is called over, while a server is still on it.
  claim if is_served {
    if @now < end {
      result == :in_date
    } else {
      result is :failing(minutes) and end + minutes == @now
    }
  }

  // One that nobody is on is never said to be taking the site down.
  claim (result is :in_date | :failing(_)) == is_served

  // Its time to spare, or its outage, is measured at the event that took the last server off it.
  claim (result is :retired(_) | :failed(_))
    == (history.was_ever_served(@events, seats, certificate)
      and every server in @site.servers { server.serving > certificate })
  claim if result is :retired(minutes) {
    minutes >= 0 and history.left_at(@events, seats, certificate, end - minutes)
  }

  claim if result is :failed(minutes) {
    minutes > 0 and history.left_at(@events, seats, certificate, end + minutes)
  }

  expires = @site.certificates[certificate].expires
  if @site.servers.any(server => server.serving == certificate) {
    return if @now < expires { :in_date } else { :failing(@now - expires) }
  }

  // A server that's on an earlier certificate may still come to this one.
  if @site.servers.any(server => server.serving < certificate) { return :unserved }

  proof history.last_move_leaves(@events, @moves, seats, certificate)
  last_off = @moves.last_where(move => move.from == certificate) else return :unserved
  if last_off.at <= expires {
    :retired(expires - last_off.at)
  } else {
    :failed(last_off.at - expires)
  }
}
