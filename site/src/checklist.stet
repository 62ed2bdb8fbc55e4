// One server's way through a renewal, put into words.
import ./calendar { day, moment_text }
import ./diagnosis { Holdup }
import ./history
import ./replay { Event, Snapshot }
import ./sites { Step }

// However late a file comes, its reload isn't called missed until it's been there this long.
const reload_time = day

pub table Mark | label: Str {
  done         | "Done"
  pending      | "Not yet"
  due          | "Due now"
  missed       | "Missed"
  failed       | "Failed"
}

pub data Check { key title: Text, mark: Mark, detail: Text = "" }

pub fn checks(snapshot: Snapshot, seat: Size) -> List<Check> {
  require seat < snapshot.site.servers.size

  spec held = snapshot.site.servers[seat]
  spec newest = history.newest(snapshot.events)
  claim result.size == 3
  claim result[0].title == "Validate and issue" and result[0] == issue_check(snapshot)
  claim result[1].title == "Copy the new file" and result[1] == copy_check(snapshot, seat)
  claim result[2].title == "Reload with it" and result[2] == reload_check(snapshot, seat)

  // The harms are a clean card for a server that's behind, and blame for a step that couldn't help.
  claim (every check in result { check.mark == :done }) == (0 < newest == held.serving)
  claim every i in 1..3 { result[i].mark == :pending or result[i - 1].mark == :done }

  // Another is a straggler with nothing to fix. Its card marks just the first step that isn't done.
  claim if diagnosis.straggles(snapshot, seat) {
    any marked in 0..3 {
      result[marked].mark is not (:done | :pending)
        and every i in 0..marked { result[i].mark == :done }
        and every i in marked + 1..3 { result[i].mark == :pending }
    }
  }

  // Another is a card that denies a step which its server has had, whenever and however that went.
  claim if result[1].detail == "No copy was ever attempted." {
    every event in snapshot.events {
      event.step != :copied(seat) and event.step != :copy_failed(seat)
    }
  }

  claim if result[2].detail == "Nothing has told it to reload." {
    every event in snapshot.events {
      event.step != :reloaded(seat) and event.step != :reload_failed(seat)
    }
  }

  [issue_check(snapshot), copy_check(snapshot, seat), reload_check(snapshot, seat)]
}

fn issue_check(snapshot: Snapshot) -> Check {
  spec events = snapshot.events
  claim if events.last_where(event => event.step == :issued) is some(issue) {
    result.mark == :done and reports(result, issue)
  } else if events.last_where(event => event.step == :validation_failed) is some(failure) {
    result.mark == :failed and reports(result, failure)
  } else {
    result.mark == :pending and result.detail == ""
  }

  title = "Validate and issue"
  if latest(snapshot, :issued) is some(event) { return reported(title, :done, event) }
  if latest(snapshot, :validation_failed) is some(event) { return reported(title, :failed, event) }

  Check { title, mark: :pending }
}

fn copy_check(snapshot: Snapshot, seat: Size) -> Check {
  spec events = snapshot.events
  spec newest = history.newest(events)
  spec lacks_file = history.on_disk(events, seat) != newest
  spec has_failed = history.has_failed_copy(events, seat)
  spec last_copy =
    events.find_last_where(event => event.step == :copied(seat) or event.step == :copy_failed(seat))
  claim (result.mark == :done) == (newest > 0 and not lacks_file)
  claim (result.mark == :failed) == (lacks_file and has_failed)
  claim (result.mark == :missed) == (lacks_file and not has_failed and is_overdue(snapshot))

  claim match result.mark {
    :done => any i, event in events {
      reports(result, event)
        and history.on_disk(events[..i], seat) < newest == history.on_disk(events[..i + 1], seat)
    }
    :failed => events.last_where(event => event.step == :copy_failed(seat)) is some(failure)
      and reports(result, failure)
    :missed => match last_copy {
      some(i) => history.newest(events[..i]) < newest
        and result.detail == "Its last copy, {moment_text(events[i].at)}, was before the issue."
      none => result.detail == "No copy was ever attempted."
    }
    :pending => result.detail == ""
    :due => false
  }

  title = "Copy the new file"
  if snapshot.since_delivery(seat).first() is some(copied) { return reported(title, :done, copied) }
  if diagnosis.failed_copy(snapshot, seat) is some(failure) {
    return reported(title, :failed, failure)
  }

  if not diagnosis.is_straggler(snapshot, seat) { return Check { title, mark: :pending } }
  too_soon = before_issue_text(snapshot, "copy", :copied(seat), :copy_failed(seat))
  Check { title, mark: :missed, detail: too_soon else "No copy was ever attempted." }
}

fn reload_check(snapshot: Snapshot, seat: Size) -> Check {
  spec events = snapshot.events
  spec newest = history.newest(events)
  spec needs_reload = history.serving(events, seat) < newest == history.on_disk(events, seat)
  spec has_failed = history.has_failed_reload(events, seat)
  spec last_reload = events.find_last_where(
    event => event.step == :reloaded(seat) or event.step == :reload_failed(seat)
  )
  spec has_had_a_day = any i, event in events {
    event.at <= snapshot.now - day and history.on_disk(events[..i + 1], seat) == newest
  }

  claim (result.mark == :done) == (0 < newest == history.serving(events, seat))
  claim (result.mark == :failed) == (needs_reload and has_failed)
  claim (result.mark == :missed)
    == (needs_reload and not has_failed and is_overdue(snapshot) and has_had_a_day)
  claim (result.mark == :due)
    == (needs_reload and not has_failed and is_overdue(snapshot) and not has_had_a_day)

  claim match result.mark {
    :done => any i, event in events {
      reports(result, event)
        and history.serving(events[..i], seat) < newest == history.serving(events[..i + 1], seat)
    }
    :failed => events.last_where(event => event.step == :reload_failed(seat)) is some(failure)
      and reports(result, failure)
    :missed | :due | :pending => match history.last_told_to_reload(events, seat) {
      some(told) if told.step == :reloaded(seat) =>
        result.detail == "{moment_text(told.at)}. It reloaded the old file."
      some(told) => result.detail == "{moment_text(told.at)}. It failed to reload the old file."
      none if result.mark != :missed => result.detail == ""
      none => match last_reload {
        some(i) => history.newest(events[..i]) < newest
          and result.detail == "Its last reload, {moment_text(events[i].at)}, was before the issue."
        none => result.detail == "Nothing has told it to reload."
      }
    }
  }

  // This follows from the last, but `checks` needs it spelled out.
  claim result.detail != "Nothing has told it to reload." or last_reload is none

  title = "Reload with it"
  if diagnosis.good_reload(snapshot, seat) is some(reloaded) {
    return reported(title, :done, reloaded)
  }

  if diagnosis.failed_reload(snapshot, seat) is some(failure) {
    return reported(title, :failed, failure)
  }

  early_reload = early_reload_text(snapshot, seat)
  delivery = snapshot.since_delivery(seat).first()
  has_waited = delivery is some(copied) and snapshot.now - copied.at >= reload_time
  prove has_waited == (newest > 0 and has_had_a_day)
  if delivery is none or not diagnosis.is_straggler(snapshot, seat) {
    return Check { title, mark: :pending, detail: early_reload else "" }
  }

  if not has_waited {
    return Check { title, mark: :due, detail: early_reload else "" }
  }

  too_soon = before_issue_text(snapshot, "reload", :reloaded(seat), :reload_failed(seat))
  Check {
    title,
    mark: :missed,
    detail: early_reload else too_soon else "Nothing has told it to reload.",
  }
}

// Describes a server's last go at a step, whether or not it worked, when it's had none since the
// issue.
fn before_issue_text(snapshot: Snapshot, noun: Str, success: Step, failure: Step) -> Text? {
  last = try snapshot.events.last_where(event => event.step == success or event.step == failure)
  "Its last {noun}, {moment_text(last.at)}, was before the issue."
}

// Describes a server's last reload of this renewal, when it's had none since the new file came.
fn early_reload_text(snapshot: Snapshot, seat: Size) -> Text? {
  told = try snapshot.since_renewal()
    .last_where(event => event.step == :reloaded(seat) or event.step == :reload_failed(seat))
  outcome = if told.step == :reloaded(seat) { "reloaded" } else { "failed to reload" }
  "{moment_text(told.at)}. It {outcome} the old file."
}

spec fn is_overdue(snapshot: Snapshot) -> Bool {
  snapshot.now >= snapshot.site.certificates[history.newest(snapshot.events)].issued + 2 * day
}

// Whether a check's words are the time of this event, and its note.
spec fn reports(check: Check, event: Event) -> Bool {
  check.detail == "{moment_text(event.at)}. {event.note}".trim()
}

fn latest(snapshot: Snapshot, step: Step) -> Event? {
  snapshot.events.last_where(event => event.step == step)
}

fn reported(title: Str, mark: Mark, event: Event) -> Check {
  Check { title, mark, detail: "{moment_text(event.at)}. {event.note}".trim() }
}

pub fn verdict(snapshot: Snapshot, seat: Size) -> Text {
  claim match diagnosis.holdup(snapshot, seat) {
    none if history.newest(snapshot.events) == 0 => result.starts_with("There's no new certificate")
    none => result.starts_with("It has reloaded")
    some(:not_copied) => result.ends_with("It needs a copy, and then a reload.")
    some(:copy_failed) => result.ends_with("until it's copied again.")
    some(:not_reloaded) => result.ends_with("It needs a reload.")
    some(:reload_failed) => result.starts_with("It has the new file, but its reload failed")
  }

  if diagnosis.holdup(snapshot, seat) is some(holdup) { return explain(holdup) }
  if snapshot.site.is_renewed() {
    return "It has reloaded, and is serving the new certificate."
  }

  "There's no new certificate for it to move to yet."
}

table explain(holdup: Holdup) -> Str {
  :not_copied    => "The new file hasn't been sent to it. It needs a copy, and then a reload."
  :copy_failed   => "The new file never arrived. Reloading won't help until it's copied again."
  :not_reloaded  => "The new file is on its disk, but the old one is in its memory. It needs a reload."
  :reload_failed => "It has the new file, but its reload failed, so the old process carried on."
}
