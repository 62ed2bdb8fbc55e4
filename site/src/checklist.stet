// One server's way through a renewal, put into words.
import ./calendar { Minute, day, moment_text }
import ./diagnosis { Holdup }
import ./history
import ./replay { Event, Snapshot }
import ./sites { Step }

// However late a file comes, its reload isn't called missed until it's been there this long.
const reload_time = day

pub table Mark | label: Str {
  done         | "Done"
  pending      | "Not yet"
  due          | "Due now"
  missed       | "Missed"
  failed       | "Failed"
}

pub data Check { key title: Text, mark: Mark, detail: Text = "" }

pub fn checks(snapshot: Snapshot, seat: Size) -> List<Check> {
  require seat < snapshot.site.servers.size

  spec held = snapshot.site.servers[seat]
  spec newest = history.newest(snapshot.events)
  claim result.size == 3
  claim result[0].title == "Validate and issue" and result[0] == issue_check(snapshot)
  claim result[1].title == "Copy the new file" and result[1] == copy_check(snapshot, seat)
  claim result[2].title == "Reload with it" and result[2] == reload_check(snapshot, seat)

  // The harms are a clean card for a server that's behind, and blame for a step that couldn't help.
  claim (every check in result { check.mark == :done }) == (0 < newest == held.serving)
  claim every i in 1..3 { result[i].mark == :pending or result[i - 1].mark == :done }

  // Another is a straggler with nothing to fix. Its card marks just the first step that isn't done.
  claim if diagnosis.straggles(snapshot, seat) {
    any marked in 0..3 {
      result[marked].mark is not (:done | :pending)
        and every i in 0..marked { result[i].mark == :done }
        and every i in marked + 1..3 { result[i].mark == :pending }
    }
  }

  // Another is a card that denies a step which its server has had, whenever and however that went.
  claim if result[1].detail == "No copy was ever attempted." {
    every event in snapshot.events {
      event.step != :copied(seat) and event.step != :copy_failed(seat)
    }
  }

  claim if result[2].detail == "Nothing has told it to reload." {
    every event in snapshot.events {
      event.step != :reloaded(seat) and event.step != :reload_failed(seat)
    }
  }

  [issue_check(snapshot), copy_check(snapshot, seat), reload_check(snapshot, seat)]
}

fn issue_check(snapshot: Snapshot) -> Check {
  spec events = snapshot.events
  claim if events.last_where(event => event.step == :issued) is some(issue) {
    result.mark == :done and reports(result, issue)
  } else if events.last_where(event => event.step == :validation_failed) is some(failure) {
    result.mark == :failed and reports(result, failure)
  } else {
    result.mark == :pending and result.detail == ""
  }

  title = "Validate and issue"
  if latest(snapshot, :issued) is some(event) { return reported(title, :done, event) }
  if latest(snapshot, :validation_failed) is some(event) { return reported(title, :failed, event) }

  Check { title, mark: :pending }
}

fn copy_check(snapshot: Snapshot, seat: Size) -> Check {
  spec events = snapshot.events
  spec newest = history.newest(events)
  spec lacks_file = history.on_disk(events, seat) != newest
  spec has_failed = history.has_failed_copy(events, seat)
  spec last_copy =
    events.find_last_where(event => event.step == :copied(seat) or event.step == :copy_failed(seat))
  claim (result.mark == :done) == (newest > 0 and not lacks_file)
  claim (result.mark == :failed) == (lacks_file and has_failed)
  claim (result.mark == :missed) == (lacks_file and not has_failed and is_overdue(snapshot))

  claim match result.mark {
    :done => any i, event in events {
      reports(result, event)
        and history.on_disk(events[..i], seat) < newest == history.on_disk(events[..i + 1], seat)
    }
    :failed => events.last_where(event => event.step == :copy_failed(seat)) is some(failure)
      and reports(result, failure)
    :missed => match last_copy {
      some(i) => history.newest(events[..i]) < newest
        and result.detail == "Its last copy, {moment_text(events[i].at)}, was before the issue."
      none => result.detail == "No copy was ever attempted."
    }
    :pending => result.detail == ""
    :due => false
  }

  // This follows from the last, but `checks` needs it spelled out.
  claim result.detail != "No copy was ever attempted." or last_copy is none

  title = "Copy the new file"
  if snapshot.since_delivery(seat).first() is some(copied) { return reported(title, :done, copied) }
  (mark, detail): (Mark, Text) = match last_go(snapshot, step => step.is_copy_to(seat)) {
    // The file hasn't come, so any copy since the issue is one that failed.
    :since_issue(failure) => return reported(title, :failed, failure)
    _ if not diagnosis.is_straggler(snapshot, seat) => (:pending, "")
    :before_issue(at) => (:missed, "Its last copy, {moment_text(at)}, was before the issue.")
    :untried => (:missed, "No copy was ever attempted.")
  }

  Check { title, mark, detail }
}

fn reload_check(snapshot: Snapshot, seat: Size) -> Check {
  spec events = snapshot.events
  spec newest = history.newest(events)
  spec needs_reload = history.serving(events, seat) < newest == history.on_disk(events, seat)
  spec has_failed = history.has_failed_reload(events, seat)
  spec is_late = needs_reload and not has_failed and is_overdue(snapshot)
  claim (result.mark == :done) == (0 < newest == history.serving(events, seat))
  claim (result.mark == :failed) == (needs_reload and has_failed)
  claim (result.mark == :missed) == (is_late and has_had_a_day(snapshot, seat))
  claim (result.mark == :due) == (is_late and not has_had_a_day(snapshot, seat))

  claim match result.mark {
    :done => any i, event in events {
      reports(result, event)
        and history.serving(events[..i], seat) < newest == history.serving(events[..i + 1], seat)
    }
    :failed => events.last_where(event => event.step == :reload_failed(seat)) is some(failure)
      and reports(result, failure)
    :missed | :due | :pending => tells_of_last_reload(result, events, seat)
  }

  // This follows from the last, but `checks` needs it spelled out.
  claim result.detail != "Nothing has told it to reload." or last_reload(events, seat) is none

  title = "Reload with it"
  if diagnosis.good_reload(snapshot, seat) is some(reloaded) {
    return reported(title, :done, reloaded)
  }

  if diagnosis.failed_reload(snapshot, seat) is some(failure) {
    return reported(title, :failed, failure)
  }

  mark = awaited_reload_mark(snapshot, seat)
  last = last_go(snapshot, step => step.is_reload_of(seat))
  Check { title, mark, detail: awaited_reload_text(mark, last) }
}

// A reload is awaited until it has worked or failed with the new file on the disk.
fn awaited_reload_mark(snapshot: Snapshot, seat: Size) -> Mark {
  copied = snapshot.since_delivery(seat).first() else return :pending
  if not diagnosis.is_straggler(snapshot, seat) { return :pending }
  if snapshot.now - copied.at < reload_time { :due } else { :missed }
}

table awaited_reload_text(mark: Mark, last: LastGo) -> Text {
  _       | :since_issue(reload) => early_reload_text(reload)
  :missed | :before_issue(at)    => "Its last reload, {moment_text(at)}, was before the issue."
  :missed | :untried             => "Nothing has told it to reload."
  _       | _                    => ""
}

fn early_reload_text(reload: Event) -> Text {
  verb = if reload.step is :reloaded(_) { "reloaded" } else { "failed to reload" }
  "{moment_text(reload.at)}. It {verb} the old file."
}

// A server's last go at a step, whether or not it worked, and which side of the latest issue it
// came on. Until there's been an issue, every go is before it.
type LastGo = untried | before_issue(Minute) | since_issue(Event)

fn last_go(snapshot: Snapshot, is_step: fn(Step) -> Bool) -> LastGo {
  events = snapshot.events
  last = events.find_last_where(event => is_step(event.step)) else return :untried
  issue = events.size - snapshot.since_renewal().size
  if last < issue { :before_issue(events[last].at) } else { :since_issue(events[last]) }
}

// Whether the newest file has been on a server's disk for a day.
spec fn has_had_a_day(snapshot: Snapshot, seat: Size) -> Bool {
  events = snapshot.events
  any i, event in events {
    event.at <= snapshot.now - day
      and history.on_disk(events[..i + 1], seat) == history.newest(events)
  }
}

spec fn last_reload(events: [Event], seat: Size) -> Size? {
  events.find_last_where(
    event => event.step == :reloaded(seat) or event.step == :reload_failed(seat)
  )
}

// Whether these are the right words under a reload that's neither done nor failed.
spec fn tells_of_last_reload(check: Check, events: [Event], seat: Size) -> Bool {
  match history.last_told_to_reload(events, seat) {
    some(told) if told.step == :reloaded(seat) =>
      check.detail == "{moment_text(told.at)}. It reloaded the old file."
    some(told) => check.detail == "{moment_text(told.at)}. It failed to reload the old file."
    none if check.mark != :missed => check.detail == ""
    none => match last_reload(events, seat) {
      some(i) => history.newest(events[..i]) < history.newest(events)
        and check.detail == "Its last reload, {moment_text(events[i].at)}, was before the issue."
      none => check.detail == "Nothing has told it to reload."
    }
  }
}

spec fn is_overdue(snapshot: Snapshot) -> Bool {
  snapshot.now >= snapshot.site.certificates[history.newest(snapshot.events)].issued + 2 * day
}

// Whether a check's words are the time of this event, and its note.
spec fn reports(check: Check, event: Event) -> Bool {
  check.detail == "{moment_text(event.at)}. {event.note}".trim()
}

fn latest(snapshot: Snapshot, step: Step) -> Event? {
  snapshot.events.last_where(event => event.step == step)
}

fn reported(title: Str, mark: Mark, event: Event) -> Check {
  Check { title, mark, detail: "{moment_text(event.at)}. {event.note}".trim() }
}

pub fn verdict(snapshot: Snapshot, seat: Size) -> Text {
  claim match diagnosis.holdup(snapshot, seat) {
    none if history.newest(snapshot.events) == 0 => result.starts_with("There's no new certificate")
    none => result.starts_with("It has reloaded")
    some(:not_copied) => result.ends_with("It needs a copy, and then a reload.")
    some(:copy_failed) => result.ends_with("until it's copied again.")
    some(:not_reloaded) => result.ends_with("It needs a reload.")
    some(:reload_failed) => result.starts_with("It has the new file, but its reload failed")
  }

  if diagnosis.holdup(snapshot, seat) is some(holdup) { return explain(holdup) }
  if snapshot.site.is_renewed() {
    return "It has reloaded, and is serving the new certificate."
  }

  "There's no new certificate for it to move to yet."
}

table explain(holdup: Holdup) -> Str {
  :not_copied    => "The new file hasn't been sent to it. It needs a copy, and then a reload."
  :copy_failed   => "The new file never arrived. Reloading won't help until it's copied again."
  :not_reloaded  => "The new file is on its disk, but the old one is in its memory. It needs a reload."
  :reload_failed => "It has the new file, but its reload failed, so the old process carried on."
}
