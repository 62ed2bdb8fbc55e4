// The events of all the sites as one log, and the moments to stop at when stepping through it.
import ./calendar { Minute, date_text }
import ./layout { hop_time, unroll_time }
import ./replay { Event, Snapshot }
import ./season
import ./sites { certificate_lifetime }

pub data Entry {
  key id: Text,
  site: Size,
  at: Minute,
  text: Text,
  note: Text,
  is_trouble: Bool,
  stop: Minute,
}

// The latest entry comes first.
pub fn entries(snapshots: [Snapshot]) -> List<Entry> {
  var all = List<Entry>()
  for site, snapshot in snapshots {
    for number, event in snapshot.events {
      all.push(Entry {
        id: "{site}-{number}",
        site,
        at: event.at,
        text: describe(snapshot, event),
        note: event.note,
        is_trouble: is_trouble(snapshot, event),
        stop: stop_for(event),
      })
    }
  }

  all.sorted_by(entry => entry.at).reversed()
}

fn describe(snapshot: Snapshot, event: Event) -> Text {
  servers = snapshot.site.servers
  match event.step {
    :attempted => "Renewal attempted"
    :validation_failed => "Validation failed"
    :issued => "New certificate issued, good to {date_text(event.at + certificate_lifetime)}"
    :copied(seat) => "File copied to {servers[seat].name}"
    :copy_failed(seat) => "Copy to {servers[seat].name} failed"
    :reloaded(seat) if is_trouble(snapshot, event) => "{servers[seat].name} reloaded the old file"
    :reloaded(seat) => "{servers[seat].name} reloaded and moved"
    :reload_failed(seat) => "{servers[seat].name} failed to reload"
  }
}

fn is_trouble(snapshot: Snapshot, event: Event) -> Bool {
  match event.step {
    :validation_failed | :copy_failed(_) | :reload_failed(_) => true
    :reloaded(seat) => not snapshot.moves.any(move => move.seat == seat and move.at == event.at)
    :attempted | :issued | :copied(_) => false
  }
}

// An event is best seen once its ribbon has unrolled, or its badge has landed.
fn stop_for(event: Event) -> Minute {
  match event.step {
    :issued => event.at + unroll_time
    :reloaded(_) | :reload_failed(_) => event.at + hop_time
    else => event.at
  }
}

const stops = season.scripts.flat_map(script => script.events.map(stop_for)).sorted()

pub fn next_stop(now: Minute) -> Minute { stops.first_where(stop => stop > now) else season.end }

pub fn previous_stop(now: Minute) -> Minute { stops.last_where(stop => stop < now) else 0 }
