// The invented season: two months at a company that sells jam. Each site's renewal job first
// runs 30 days before its certificate expires, and each site has a different lesson.
import ./calendar { Minute, april, march, may }
import ./replay { Event, Script, Snapshot }
import ./sites { Step }

pub const end = may(1, 0)

pub const scripts: List<Script> = [
  by_the_book(), failed_validations(), near_miss(), outage(), loose_end(),
]

pub fn at(now: Minute) -> List<Snapshot> {
  claim result.size == scripts.size
  claim every site, snapshot in result {
    snapshot.now == now and snapshot.events == scripts[site].events.filter(event => event.at <= now)
  }

  scripts.map(script => script.at(now))
}

// One of the season's servers.
pub data Pick { site: Size, seat: Size }

pub fn has(pick: Pick) -> Bool {
  pick.site < scripts.size and pick.seat < scripts[pick.site].servers.size
}

pub fn Pick.name(self) -> Text { scripts[@site].servers[@seat] }

pub fn find(name: Str) -> Pick? {
  for site, script in scripts {
    if script.servers.find(name) is some(seat) { return Pick { site, seat } }
  }

  none
}

fn event(at: Minute, step: Step, note: Str = "") -> Event { Event { at, step, note } }

fn by_the_book() -> Script {
  Script {
    host: "www.jam.example",
    first_expiry: april(1, 3),
    servers: ["web-1", "web-2", "web-3"],
    events: [
      event(march(2, 2), :attempted),
      event(march(2, 3), :issued),
      event(march(2, 18), :copied(0)),
      event(march(2, 18), :copied(1)),
      event(march(2, 18), :copied(2)),
      event(march(3, 6), :reloaded(0)),
      event(march(3, 14), :reloaded(1)),
      event(march(3, 22), :reloaded(2)),
    ],
  }
}

fn failed_validations() -> Script {
  Script {
    host: "api.jam.example",
    first_expiry: april(6, 3),
    servers: ["api-1", "api-2"],
    events: [
      event(march(7, 2), :attempted),
      event(march(7, 3), :validation_failed, note: "The job's DNS token was revoked."),
      event(march(13, 11), :attempted),
      event(march(13, 12), :validation_failed, note: "The alert went to someone who has left."),
      event(march(21, 2), :attempted),
      event(march(21, 3), :validation_failed, note: "Priya spotted it in the job's log."),
      event(march(24, 9), :attempted, note: "Priya gave the job a new token."),
      event(march(24, 10), :issued),
      event(march(25, 1), :copied(0)),
      event(march(25, 1), :copied(1)),
      event(march(25, 10), :reloaded(0)),
      event(march(25, 18), :reloaded(1)),
    ],
  }
}

fn near_miss() -> Script {
  Script {
    host: "mail.jam.example",
    first_expiry: april(10, 5),
    servers: ["mx-1", "mx-2", "mx-3"],
    events: [
      event(march(11, 4), :attempted),
      event(march(11, 5), :issued),
      event(march(11, 20), :copied(0)),
      event(march(11, 20), :copy_failed(1), note: "Its disk was full."),
      event(march(11, 20), :copied(2)),
      event(march(12, 6), :reloaded(0)),
      event(march(12, 14), :reloaded(1), note: "The reload reported success."),
      event(march(12, 22), :reloaded(2)),
      event(april(4, 10), :reloaded(1), note: "Tomas tried turning it off and on again."),
      event(april(9, 20), :copied(1), note: "Tomas cleared out 40 GB of old logs first."),
      event(april(9, 23), :reloaded(1), note: "This time he checked what it served."),
    ],
  }
}

// The cause of this one is an event that isn't here, since nothing tells shop-3 to reload.
fn outage() -> Script {
  Script {
    host: "shop.jam.example",
    first_expiry: april(17, 22),
    servers: ["shop-1", "shop-2", "shop-3", "shop-4"],
    events: [
      event(march(18, 21), :attempted),
      event(march(18, 22), :issued),
      event(march(19, 12), :copied(0)),
      event(march(19, 12), :copied(1)),
      event(march(19, 12), :copied(2)),
      event(march(19, 12), :copied(3)),
      event(march(19, 20), :reloaded(0)),
      event(march(20, 4), :reloaded(1)),
      event(march(20, 12), :reloaded(3), note: "The ticket was closed as done."),
      event(april(19, 9), :reloaded(2), note: "It had been rebuilt without its reload hook."),
    ],
  }
}

fn loose_end() -> Script {
  Script {
    host: "cdn.jam.example",
    first_expiry: april(29, 3),
    servers: ["cdn-1", "cdn-2", "cdn-3", "cdn-4"],
    events: [
      event(march(30, 2), :attempted),
      event(march(30, 3), :issued),
      event(march(30, 18), :copied(0)),
      event(march(30, 18), :copied(1)),
      event(march(30, 18), :copied(2), note: "That was the last name on the deploy list."),
      event(march(31, 6), :reloaded(0)),
      event(march(31, 14), :reload_failed(1), note: "Its config was missing a semicolon."),
      event(march(31, 22), :reloaded(2)),
      event(april(13, 11), :reloaded(1), note: "An unrelated change happened to fix the config."),
    ],
  }
}
