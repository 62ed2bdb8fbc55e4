// How far each renewal has got, and the totals for the whole season.
import ./calendar { date_text }
import ./diagnosis
import ./history
import ./replay { Snapshot }

pub type Renewal = not_started | validating | blocked | unfinished | finished

pub fn renewal(snapshot: Snapshot) -> Renewal {
  spec events = snapshot.events
  spec has_issue = history.newest(events) > 0
  claim (result == :finished) == snapshot.site.is_finished()
  claim (result is :unfinished | :finished) == has_issue
  claim (result == :not_started) == every event in events {
    event.step is not (:attempted | :validation_failed | :issued)
  }

  // Until something is issued, a failed validation stays up for as long as nobody tries again.
  claim (result == :blocked)
    == (not has_issue and any i, event in events {
      event.step == :validation_failed and every later in events[i..] { later.step != :attempted }
    })

  if snapshot.site.is_finished() { return :finished }
  if snapshot.site.is_renewed() { return :unfinished }
  latest = snapshot.events.last_where(event => event.step is :attempted | :validation_failed)
    else return :not_started
  if latest.step == :attempted { :validating } else { :blocked }
}

pub fn renewal_text(snapshot: Snapshot) -> Text {
  claim result.starts_with("Finished") == snapshot.site.is_finished()
  claim if snapshot.finished_at() is some(at) { result == "Finished {date_text(at)}" }

  // Whenever a server is behind, the lane says so, and counts those that aren't.
  spec servers = snapshot.site.servers
  spec moved = servers.count(server => server.serving == history.newest(snapshot.events))
  claim if moved < servers.size { result == "Unfinished: {moved} of {servers.size} moved" }

  match renewal(snapshot) {
    :not_started => "Not renewed yet"
    :validating => "Validating…"
    :blocked => "Validation failed"
    :unfinished => "Unfinished: {snapshot.site.moved()} of {snapshot.site.servers.size} moved"
    :finished => if snapshot.finished_at() is some(at) {
      "Finished {date_text(at)}"
    } else {
      "Finished"
    }
  }
}

// A server that's down still counts as a straggler.
pub data Totals { issued: Int, finished: Int, stragglers: Int, down: Int }

pub fn totals(snapshots: [Snapshot]) -> Totals {
  claim result.issued == snapshots.count(snapshot => history.newest(snapshot.events) > 0)
  claim result.finished == snapshots.count(has_finished)
  claim result.stragglers == snapshots.sum(straggler_count)
  claim result.down == snapshots.sum(down_count)

  // The harm to rule out is more good news than there's been.
  claim result.finished <= result.issued
  claim if result.stragglers > 0 { result.finished < result.issued }

  Totals {
    issued: snapshots.count(snapshot => snapshot.site.is_renewed()),
    finished: snapshots.count(snapshot => snapshot.site.is_finished()),
    stragglers: snapshots.sum(count_stragglers),
    down: snapshots.sum(count_down),
  }
}

fn count_stragglers(snapshot: Snapshot) -> Int {
  claim result == straggler_count(snapshot)

  snapshot.seats().count(seat => diagnosis.is_straggler(snapshot, seat))
}

fn count_down(snapshot: Snapshot) -> Int {
  claim result == down_count(snapshot)

  snapshot.seats().count(seat => snapshot.is_down(seat))
}

spec fn has_finished(snapshot: Snapshot) -> Bool {
  newest = history.newest(snapshot.events)
  newest > 0 and every server in snapshot.site.servers { server.serving == newest }
}

spec fn straggler_count(snapshot: Snapshot) -> Int {
  range_list(0, snapshot.site.servers.size).count(seat => diagnosis.straggles(snapshot, seat))
}

spec fn down_count(snapshot: Snapshot) -> Int {
  site = snapshot.site
  site.servers.count(server => site.certificates[server.serving].expires <= snapshot.now)
}
