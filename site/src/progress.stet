// How far each renewal has got, and the totals for the whole season.
import ./calendar { date_text }
import ./diagnosis
import ./replay { Snapshot }

pub type Renewal = not_started | validating | blocked | unfinished | finished

pub fn renewal(snapshot: Snapshot) -> Renewal {
  claim (result == :finished) == snapshot.site.is_finished()

  if snapshot.site.is_finished() { return :finished }
  if snapshot.site.is_renewed() { return :unfinished }
  latest = snapshot.events.last_where(event => event.step is :attempted | :validation_failed)
    else return :not_started
  if latest.step == :attempted { :validating } else { :blocked }
}

pub fn renewal_text(snapshot: Snapshot) -> Text {
  claim result.starts_with("Finished") == snapshot.site.is_finished()
  claim if snapshot.finished_at() is some(at) { result == "Finished {date_text(at)}" }

  match renewal(snapshot) {
    :not_started => "Not renewed yet"
    :validating => "Validating…"
    :blocked => "Validation failed"
    :unfinished => "Unfinished: {snapshot.site.moved()} of {snapshot.site.servers.size} moved"
    :finished => if snapshot.finished_at() is some(at) {
      "Finished {date_text(at)}"
    } else {
      "Finished"
    }
  }
}

// A server that's down still counts as a straggler.
pub data Totals { issued: Int, finished: Int, stragglers: Int, down: Int }

pub fn totals(snapshots: [Snapshot]) -> Totals {
  Totals {
    issued: snapshots.count(snapshot => snapshot.site.is_renewed()),
    finished: snapshots.count(snapshot => snapshot.site.is_finished()),
    stragglers: snapshots.sum(
      snapshot => snapshot.seats().count(seat => diagnosis.is_straggler(snapshot, seat))
    ),
    down: snapshots.sum(snapshot => snapshot.seats().count(seat => snapshot.is_down(seat))),
  }
}
