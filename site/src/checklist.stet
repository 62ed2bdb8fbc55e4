// One server's way through a renewal, put into words.
import ./calendar { moment_text }
import ./diagnosis { Holdup }
import ./replay { Event, Snapshot }
import ./sites { Step }

pub table Mark | label: Str {
  done         | "Done"
  pending      | "Not yet"
  missed       | "Missed"
  failed       | "Failed"
}

pub data Check { key title: Text, mark: Mark, detail: Text = "" }

pub fn checks(snapshot: Snapshot, seat: Size) -> List<Check> {
  [issue_check(snapshot), copy_check(snapshot, seat), reload_check(snapshot, seat)]
}

fn issue_check(snapshot: Snapshot) -> Check {
  title = "Validate and issue"
  if latest(snapshot, :issued) is some(event) { return reported(title, :done, event) }
  if latest(snapshot, :validation_failed) is some(event) { return reported(title, :failed, event) }
  Check { title, mark: :pending }
}

fn copy_check(snapshot: Snapshot, seat: Size) -> Check {
  title = "Copy the new file"
  holdup = diagnosis.holdup(snapshot, seat)
  if holdup == :not_copied {
    if not diagnosis.is_straggler(snapshot, seat) { return Check { title, mark: :pending } }
    return Check { title, mark: :missed, detail: "No copy was ever attempted." }
  }

  if holdup == :copy_failed and latest(snapshot, :copy_failed(seat)) is some(event) {
    return reported(title, :failed, event)
  }

  copied = latest(snapshot, :copied(seat)) else return Check { title, mark: :pending }
  reported(title, :done, copied)
}

fn reload_check(snapshot: Snapshot, seat: Size) -> Check {
  title = "Reload with it"
  reloaded = latest(snapshot, :reloaded(seat))
  match diagnosis.holdup(snapshot, seat) {
    none if snapshot.site.is_renewed() and reloaded is some(event) => reported(title, :done, event)
    some(:reload_failed) if latest(snapshot, :reload_failed(seat)) is some(event) =>
      reported(title, :failed, event)
    some(:not_reloaded) if diagnosis.is_straggler(snapshot, seat) => Check {
      title,
      mark: :missed,
      detail: "Nothing has told it to reload.",
    }
    some(:not_copied | :copy_failed) if reloaded is some(event) => Check {
      title,
      mark: :pending,
      detail: "{moment_text(event.at)}. It reloaded the old file.",
    }
    else => Check { title, mark: :pending }
  }
}

fn latest(snapshot: Snapshot, step: Step) -> Event? {
  snapshot.events.last_where(event => event.step == step)
}

fn reported(title: Str, mark: Mark, event: Event) -> Check {
  Check { title, mark, detail: "{moment_text(event.at)}. {event.note}".trim() }
}

pub fn verdict(snapshot: Snapshot, seat: Size) -> Text {
  if diagnosis.holdup(snapshot, seat) is some(holdup) { return explain(holdup) }
  if snapshot.site.is_renewed() {
    return "It has reloaded, and is serving the new certificate."
  }

  "There's no new certificate for it to move to yet."
}

table explain(holdup: Holdup) -> Str {
  :not_copied    => "The new file hasn't been sent to it. It needs a copy, and then a reload."
  :copy_failed   => "The new file never arrived. Reloading won't help until it's copied again."
  :not_reloaded  => "The new file is on its disk, but the old one is in its memory. It needs a reload."
  :reload_failed => "It has the new file, but its reload failed, so the old process carried on."
}
