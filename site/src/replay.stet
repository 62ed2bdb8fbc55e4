// Works out any moment of a site's season. Each one is replayed from the very start, and nothing is
// ever undone, so it can't matter how the moment was reached.
import ./calendar { Minute }
import ./sites { Site, Step }

// `note` tells the story behind the step, if it has one.
pub data Event { at: Minute, step: Step, note: Text = "" }

// All that happens to one site, in the order of time.
pub data Script { host: Text, first_expiry: Minute, servers: List<Text>, events: List<Event> }

// A reload that took a server from one certificate to another.
pub data Move { at: Minute, seat: Size, from: Size, to: Size }

// A site at one moment, and its past. Nothing of the future is in it.
pub data Snapshot { host: Text, now: Minute, site: Site, events: List<Event>, moves: List<Move> }

pub fn Script.at(self, now: Minute) -> Snapshot {
  claim result.now == now and result.events == @events.filter(event => event.at <= now)

  // No server has left its first certificate unless, by now, it's had both a copy and a reload.
  claim every seat, server in result.site.servers {
    server.serving == 0
      or (has_step(result.events, :copied(seat)) and has_step(result.events, :reloaded(seat)))
  }

  events = @events.filter(event => event.at <= now)
  var site = Site(@first_expiry, @servers), moves = List<Move>()
  for done, event in events {
    invariant every seat, server in site.servers {
      (server.on_disk == 0 or has_step(events[..done], :copied(seat)))
        and (server.serving == 0 or has_step(events[..done], :reloaded(seat)))
    }

    if move_made_by(event, site) is some(move) { moves.push(move) }
    site.apply(event.step, event.at)
  }

  Snapshot { host: @host, now, site, events, moves }
}

spec fn has_step(events: [Event], step: Step) -> Bool {
  any event in events { event.step == step }
}

fn move_made_by(event: Event, site: Site) -> Move? {
  :reloaded(seat) = event.step else return none
  server = site.servers[seat]
  if server.on_disk == server.serving { return none }
  Move { at: event.at, seat, from: server.serving, to: server.on_disk }
}

// When the newest certificate was issued, if that was a renewal.
pub fn Snapshot.renewed_at(self) -> Minute? {
  if @site.is_renewed() { @site.certificates[@site.newest()].issued } else { none }
}

// When the last server moved to the newest certificate, if they all have.
pub fn Snapshot.finished_at(self) -> Minute? {
  if @site.is_finished() { @moves.last()?.at } else { none }
}

pub fn Snapshot.seats(self) -> List<Size> { List.filled_by(@site.servers.size, seat => seat) }

pub fn Snapshot.minutes_left(self, seat: Size) -> Int { @site.minutes_left(seat, @now) }

pub fn Snapshot.is_down(self, seat: Size) -> Bool { @minutes_left(seat) <= 0 }

// How a certificate's working life ended, or that it hasn't.
pub type Fate =
  | in_date
  | retired(minutes_to_spare: Int)
  | failing(minutes_so_far: Int)
  | failed(minutes: Int)

pub fn Snapshot.fate(self, certificate: Size) -> Fate {
  expires = @site.certificates[certificate].expires

  // A server that's on an earlier certificate may still come to this one.
  if @site.servers.any(server => server.serving <= certificate) {
    return if @now < expires { :in_date } else { :failing(@now - expires) }
  }

  last_off = @moves.last_where(move => move.from <= certificate < move.to) else return :in_date
  if last_off.at <= expires {
    :retired(expires - last_off.at)
  } else {
    :failed(last_off.at - expires)
  }
}
