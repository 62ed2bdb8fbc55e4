// Retrying doesn't empty a full disk. What made one of the season's steps fail lasts until the
// season's own success at that step, or until it's fixed.
import ./history
import ./replay { Event }
import ./sites { Step }

// The season's failed copy to a server, if its cause is still there after these events.
pub fn of_copy(events: [Event], seat: Size) -> Event? {
  lasting(events, seat, :copy_failed(seat), :copied(seat))
}

pub fn of_reload(events: [Event], seat: Size) -> Event? {
  lasting(events, seat, :reload_failed(seat), :reloaded(seat))
}

pub fn needs_fix(events: [Event], seat: Size) -> Bool {
  claim result == (history.copies_fail(events, seat) or history.reloads_fail(events, seat))

  of_copy(events, seat) is not none or of_reload(events, seat) is not none
}

fn lasting(events: [Event], seat: Size, failure: Step, success: Step) -> Event? {
  require failure != success and failure != :fixed(seat)
  claim (result is not none) == history.has_cause(events, seat, failure, success)
  claim result is none
    or result == events.last_where(event => event.step == failure and event.try_number is none)

  latest = try events.last_where(event => {
    is_that_step = event.step == failure or event.step == success
    event.step == :fixed(seat) or (is_that_step and event.try_number is none)
  })

  if latest.step == failure { latest } else { none }
}
