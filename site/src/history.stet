// What a site's events mean, for the claims to judge the code by. The replay goes forward and keeps
// state, whereas these look back and keep none. Don't make either call the other.
import ./calendar { day }
import ./replay { Event }
import ./sites { Site }

pub spec fn is_in_order(events: [Event]) -> Bool {
  every later in 0..events.size {
    every earlier in 0..later { events[earlier].at <= events[later].at }
  }
}

// Certificates are numbered as they're issued, and 0 is the one that the season begins with.
pub spec fn newest(events: [Event]) -> Int { events.count(event => event.step == :issued) }

// A server's disk has whatever was newest at its last successful copy.
pub spec fn on_disk(events: [Event], seat: Size) -> Int {
  copied = events.find_last_where(event => event.step == :copied(seat)) else return 0
  newest(events[..copied])
}

// It serves whatever was on its disk at its last successful reload.
pub spec fn serving(events: [Event], seat: Size) -> Int {
  reloaded = events.find_last_where(event => event.step == :reloaded(seat)) else return 0
  on_disk(events[..reloaded], seat)
}

// Whether these events leave a site exactly like this one.
pub spec fn explains(events: [Event], site: Site) -> Bool {
  site.certificates.size == newest(events) + 1
    and every i, event in events {
      if event.step == :issued {
        certificate = site.certificates[newest(events[..i]) + 1]
        certificate.issued == event.at and certificate.expires == event.at + 90 * day
      }
    }
    and every seat, server in site.servers {
      server.on_disk == on_disk(events, seat) and server.serving == serving(events, seat)
    }
}
