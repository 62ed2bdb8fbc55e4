// The events of all the sites as one log.
import ./calendar { Minute, date_text }
import ./causes
import ./history
import ./replay { Event, Snapshot }
import ./sites { certificate_lifetime }
import ./stepping
import ./tries { Tries }

pub data Entry {
  key id: Text,
  site: Size,
  at: Minute,
  text: Text,
  note: Text,
  is_trouble: Bool,
  stop: Minute,
  try_number: Size?,
}

// The latest entry comes first.
pub fn entries(snapshots: [Snapshot]) -> List<Entry> {
  var all = List<Entry>()
  for site, snapshot in snapshots {
    for number in 0..snapshot.events.size { all.push(entry_for(snapshot, site, number)) }
  }

  // Within a minute, every site's own events come before the first try.
  all.sorted_by(entry => (entry.at, entry.try_number.map(number => number + 1) else 0)).reversed()
}

// What came of a try, as both its card and "Your tries" tell it. The text has the reason if it
// failed, and trouble is shown in red.
pub data TryReport { text: Text, is_trouble: Bool }

pub fn report_on_try(snapshots: [Snapshot], all: Tries, try_number: Size) -> TryReport {
  site = all.list[try_number].pick.site
  entry = of_try(snapshots[site], site, try_number)
    else return TryReport { text: "Still ahead.", is_trouble: false }
  TryReport { text: "{entry.text}. {entry.note}".trim(), is_trouble: entry.is_trouble }
}

// The log's entry for one of a site's tries. There's none until the replay has reached it.
fn of_try(snapshot: Snapshot, site: Size, try_number: Size) -> Entry? {
  claim (result is none) == every event in snapshot.events { event.try_number != try_number }
  claim if result is some(entry) {
    any number, event in snapshot.events {
      event.try_number == try_number and entry == entry_for(snapshot, site, number)
    }
  }

  number = try snapshot.events.find_where(event => event.try_number == try_number)
  entry_for(snapshot, site, number)
}

fn entry_for(snapshot: Snapshot, site: Size, number: Size) -> Entry {
  event = snapshot.events[number]
  Entry {
    id: "{site}-{number}",
    site,
    at: event.at,
    text: describe(snapshot, number),
    note: event.note,
    is_trouble: is_trouble(snapshot, number),
    stop: stepping.stop_for(event),
    try_number: event.try_number,
  }
}

fn describe(snapshot: Snapshot, number: Size) -> Text {
  (event, servers) = (snapshot.events[number], snapshot.site.servers)
  match event.step {
    :attempted => "Renewal attempted"
    :validation_failed => "Validation failed"
    :issued => "New certificate issued, good to {date_text(event.at + certificate_lifetime)}"
    :copied(seat) => "File copied to {servers[seat].name}"
    :copy_failed(seat) => "Copy to {servers[seat].name} failed"
    :reloaded(seat) => match reload_effect(snapshot.events[..number], seat) {
      :moved => "{servers[seat].name} reloaded and moved"
      :old_file => "{servers[seat].name} reloaded the old file"
      :nothing_new => "{servers[seat].name} reloaded, with nothing new"
    }
    :reload_failed(seat) => "{servers[seat].name} failed to reload"
    :fixed(seat) if causes.needs_fix(snapshot.events[..number], seat) =>
      "Cause fixed on {servers[seat].name}"
    :fixed(seat) => "Nothing to fix on {servers[seat].name}"
  }
}

fn is_trouble(snapshot: Snapshot, number: Size) -> Bool {
  match snapshot.events[number].step {
    :validation_failed | :copy_failed(_) | :reload_failed(_) => true
    :reloaded(seat) => reload_effect(snapshot.events[..number], seat) == :old_file
    :attempted | :issued | :copied(_) | :fixed(_) => false
  }
}

type ReloadEffect = moved | old_file | nothing_new

// What reloading a server does after these events.
fn reload_effect(before: [Event], seat: Size) -> ReloadEffect {
  claim (result == :old_file) == (history.on_disk(before, seat) != history.newest(before))
  claim (result == :nothing_new) == (history.serving(before, seat) == history.newest(before))

  issued = before.find_last_where(event => event.step == :issued) else return :nothing_new
  rollout = before[issued..]
  copied = rollout.find_where(event => event.step == :copied(seat)) else return :old_file
  if rollout[copied..].any(event => event.step == :reloaded(seat)) { :nothing_new } else { :moved }
}
