// Why a server is behind, and how much that matters.
import ./calendar { day }
import ./history
import ./replay { Event, Snapshot }

// A healthy rollout is over in this time. Until then, a server may just be waiting for its turn.
pub const rollout_time = 2 * day
const alarm_time = 7 * day

pub type Holdup = not_copied | copy_failed | not_reloaded | reload_failed

pub table Standing | label: Str {
  current          | "Up to date"
  blocked          | "Renewal blocked"
  waiting          | "Waiting its turn"
  straggling       | "Straggling"
  expiring         | "Under a week left"
  down             | "Down"
}

// The first step that stands between a server and the newest certificate.
pub fn holdup(snapshot: Snapshot, seat: Size) -> Holdup? {
  spec held = snapshot.site.servers[seat]
  spec newest = snapshot.site.certificates.size - 1
  claim (result is none) == (held.serving == newest)

  // Nobody is sent to reload a server that hasn't got the file, or to copy to one that has.
  claim (result == some(Holdup.not_copied) or result == some(Holdup.copy_failed))
    == (held.on_disk != newest)

  // A failure is blamed just if it's this server's, and came when that step could have helped.
  claim (result == some(Holdup.copy_failed))
    == (held.on_disk != newest and history.has_failed_copy(snapshot.events, seat))
  claim (result == some(Holdup.reload_failed))
    == (held.serving < held.on_disk == newest and history.has_failed_reload(snapshot.events, seat))

  site = snapshot.site
  server = site.servers[seat]
  if server.serving == site.newest() { return none }
  if server.on_disk != site.newest() {
    return if failed_copy(snapshot, seat) is none { :not_copied } else { :copy_failed }
  }

  if failed_reload(snapshot, seat) is none { :not_reloaded } else { :reload_failed }
}

// The last failed copy of the latest renewal's file to a server.
pub fn failed_copy(snapshot: Snapshot, seat: Size) -> Event? {
  spec events = snapshot.events
  claim (result is not none)
    == (history.newest(events) > 0 and history.has_failed_copy(events, seat))
  claim result is none or result == events.last_where(event => event.step == :copy_failed(seat))

  snapshot.since_renewal().last_where(event => event.step == :copy_failed(seat))
}

// A server's last failed reload of that file.
pub fn failed_reload(snapshot: Snapshot, seat: Size) -> Event? {
  spec events = snapshot.events
  claim (result is not none)
    == (history.newest(events) > 0 and history.has_failed_reload(events, seat))
  claim result is none or result == events.last_where(event => event.step == :reload_failed(seat))

  snapshot.since_delivery(seat).last_where(event => event.step == :reload_failed(seat))
}

// The reload that moved a server to that file.
pub fn good_reload(snapshot: Snapshot, seat: Size) -> Event? {
  spec events = snapshot.events
  spec newest = history.newest(events)
  claim (result is not none) == (0 < newest == history.serving(events, seat))
  claim result is none or any i, event in events {
    result == some(event)
      and history.serving(events[..i], seat) < newest == history.serving(events[..i + 1], seat)
  }

  snapshot.since_delivery(seat).first_where(event => event.step == :reloaded(seat))
}

// A straggler has failed a step, or is still behind when the rollout should have been over.
pub spec fn straggles(snapshot: Snapshot, seat: Size) -> Bool {
  require seat < snapshot.site.servers.size

  (held, newest) = (snapshot.site.servers[seat], snapshot.site.certificates.size - 1)
  has_failed = if held.on_disk == newest {
    history.has_failed_reload(snapshot.events, seat)
  } else {
    history.has_failed_copy(snapshot.events, seat)
  }

  held.serving != newest
    and (has_failed or snapshot.now >= snapshot.site.certificates[newest].issued + 2 * day)
}

pub fn is_straggler(snapshot: Snapshot, seat: Size) -> Bool {
  claim result == straggles(snapshot, seat)

  reason = holdup(snapshot, seat) else return false
  renewed_at = snapshot.renewed_at() else return false
  reason is :copy_failed | :reload_failed or snapshot.now - renewed_at >= rollout_time
}

pub fn standing(snapshot: Snapshot, seat: Size) -> Standing {
  spec serving = snapshot.site.servers[seat].serving
  spec left = snapshot.site.certificates[serving].expires - snapshot.now
  claim (result == :down) == (left <= 0)
  claim (result == :expiring) == (0 < left < 7 * day)
  claim (result == :straggling) == (left >= 7 * day and straggles(snapshot, seat))
  spec is_settled = left >= 7 * day and serving == snapshot.site.certificates.size - 1
  claim (result == :blocked) == (is_settled and history.is_blocked(snapshot.events))
  claim (result == :current) == (is_settled and not history.is_blocked(snapshot.events))

  // The harm is an all-clear for a server that needs someone, whichever step is at fault.
  claim if result == :current {
    not history.is_blocked(snapshot.events) and not straggles(snapshot, seat)
  }

  if snapshot.is_down(seat) { return :down }
  if snapshot.minutes_left(seat) < alarm_time { return :expiring }
  if is_straggler(snapshot, seat) { return :straggling }
  if holdup(snapshot, seat) is not none { return :waiting }

  // A retry doesn't lift the block. Only a certificate does.
  outcome = snapshot.events.last_where(event => event.step is :validation_failed | :issued)
  if outcome is some(event) and event.step == :validation_failed { :blocked } else { :current }
}
