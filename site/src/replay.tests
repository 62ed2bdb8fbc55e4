import ./calendar { day, hour }
import ./helpers { pair_with }

fn pair_finishing_on(last_day: Int) -> Script {
  pair_with([
    (1, :issued),
    (2, :copied(0)),
    (2, :copied(1)),
    (3, :reloaded(0)),
    (last_day, :reloaded(1)),
    (40, :reloaded(0)),
  ])
}

test "an event counts from its own minute, and not before" {
  script = pair_finishing_on(20)
  expect script.at(day - 1).renewed_at() is none
  expect script.at(day).renewed_at() == day
  expect script.at(20 * day - 1).finished_at() is none
  expect script.at(20 * day).finished_at() == 20 * day
}

test "a reload that changes nothing isn't a move, and doesn't change when the renewal finished" {
  snapshot = pair_finishing_on(20).at(50 * day)
  expect snapshot.moves.map(move => (move.at / day, move.seat)) == [(3, 0), (20, 1)]
  expect snapshot.finished_at() == 20 * day
}

test "a second renewal is unfinished until its own last server has moved" {
  rollout: List<Step> = [:issued, :copied(0), :copied(1), :reloaded(1), :reloaded(0)]
  script = pair_with(List.filled_by(10, i => (Int(i), rollout[i % 5])))
  expect [3, 4, 5, 8, 9].map(days => script.at(days * day).finished_at())
    == [none, 4 * day, none, none, 9 * day]
}

test "a certificate's fate is settled by the last server to leave it" {
  expect pair_finishing_on(20).at(19 * day).fate(0) == :in_date
  expect pair_finishing_on(20).at(50 * day).fate(0) == :retired(10 * day)
  expect pair_finishing_on(20).at(50 * day).fate(1) == :in_date
  expect pair_finishing_on(30).at(50 * day).fate(0) == :retired(0)
  expect pair_finishing_on(32).at(30 * day + hour).fate(0) == :failing(hour)
  expect pair_finishing_on(32).at(50 * day).fate(0) == :failed(2 * day)
}

test "a certificate that nobody served has no outage, and no time to spare" {
  expect pair_with([(0, :issued)]).at(95 * day).fate(1) is not :failing(_)

  // Both servers skip it, either before it expires or after.
  rollout: List<Step> = [:issued, :copied(0), :copied(1), :reloaded(0), :reloaded(1)]
  skipped_on = each(10, 92)
  script = pair_with([(0, Step.issued)] + rollout.map(step => (skipped_on, step)))
  expect script.at(95 * day).fate(1) is not (:retired(_) | :failed(_))
}

test "only the straggler goes down, at the minute of expiry" {
  script = pair_finishing_on(32)
  expect not script.at(30 * day - 1).is_down(1)
  expect script.at(30 * day).is_down(1) and not script.at(30 * day).is_down(0)
  expect not script.at(32 * day).is_down(1)
}

// The model keeps no state. It looks back from the last reload to the copy before it, and from
// there to the issue before that.
fn expiry_by_looking_back(events: [Event], seat: Size) -> Minute? {
  reloaded = try events.find_last_where(event => event.step == :reloaded(seat))
  copied = try events[..reloaded].find_last_where(event => event.step == :copied(seat))
  issue = try events[..copied].last_where(event => event.step == :issued)
  issue.at + 90 * day
}

const all_steps: List<Step> = [
  :attempted, :validation_failed, :issued, :copied(0), :copied(1), :copy_failed(0), :copy_failed(1),
  :reloaded(0), :reloaded(1), :reload_failed(0), :reload_failed(1),
]

type StepNumber = Int where 0 <= it <= 10

test "every day of any season agrees with a model that looks back" (numbers: List<StepNumber>) {
  script = pair_with(List.filled_by(numbers.size, i => (Int(i), all_steps[numbers[i]])))
  for today in 0..numbers.size {
    (snapshot, past) = (script.at(today * day), script.events[..today + 1])
    expiries = [0, 1].map(seat => expiry_by_looking_back(past, seat) else (30 * day))
    expect [0, 1].map(seat => today * day + snapshot.minutes_left(seat)) == expiries

    issue = past.last_where(event => event.step == :issued)
    is_finished = issue is some(last) and expiries.all(expiry => expiry == last.at + 90 * day)
    expect snapshot.site.is_finished() == is_finished
  }
}
