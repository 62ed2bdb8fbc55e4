import ./helpers { pair_after, pair_with }
import ./sites { Step }

fn holdup_after(steps: [Step]) -> Holdup? { holdup(pair_after(steps), 0) }

test "the holdup is the first step that's missing" {
  expect holdup_after([]) is none
  expect holdup_after([:attempted, :validation_failed]) is none
  expect holdup_after([:issued]) == :not_copied
  expect holdup_after([:issued, :copy_failed(0), :reloaded(0)]) == :copy_failed
  expect holdup_after([:issued, :copy_failed(0), :copied(0)]) == :not_reloaded
  expect holdup_after([:issued, :copied(0), :reload_failed(0)]) == :reload_failed
  expect holdup_after([:issued, :copied(0), :reload_failed(0), :reloaded(0)]) is none
}

test "a failure isn't blamed if it was another server's, or came too early to matter" {
  expect holdup_after([:issued, :copy_failed(1)]) == :not_copied
  expect holdup_after([:copy_failed(0), :issued]) == :not_copied
  expect holdup_after([:issued, :reload_failed(0), :copied(0)]) == :not_reloaded
}

test "a forgotten server waits, straggles, nears its expiry and goes down" {
  script = pair_with([(1, :issued)])
  times = [day - 1, day, 3 * day - 1, 3 * day, 23 * day, 23 * day + 1, 30 * day]
  expect times.map(now => standing(script.at(now), 0))
    == [:current, :waiting, :waiting, :straggling, :straggling, :expiring, :down]
}

test "a server whose step fails is a straggler at once" {
  snapshot = pair_with([(1, :issued), (1, :copy_failed(0))]).at(day)
  expect is_straggler(snapshot, 0) and not is_straggler(snapshot, 1)
}

test "copying the same file again doesn't excuse a failed reload, but a newer file does" {
  expect holdup_after([:issued, :copied(0), :reload_failed(0), :copied(0)]) == :reload_failed
  expect holdup_after([:issued, :copied(0), :reload_failed(0), :issued, :copied(0)])
    == :not_reloaded
}

test "a block lasts through a retry, and gives way to the last week and to an outage" {
  script = pair_with([(1, :attempted), (2, :validation_failed), (3, :attempted)])
  times = [2 * day - 1, 2 * day, 3 * day, 23 * day, 23 * day + 1, 30 * day]
  expect times.map(now => standing(script.at(now), 0))
    == [:current, :blocked, :blocked, :blocked, :expiring, :down]
  expect not times.any(now => is_straggler(script.at(now), 0))
}

test "a failure after a renewal blocks just the server that had moved" {
  script = pair_with([(0, :issued), (0, :copied(0)), (0, :reloaded(0)), (0, :validation_failed)])
  expect [0, 1].map(seat => standing(script.at(0), seat)) == [:blocked, :waiting]
  expect [0, 1].map(seat => standing(script.at(2 * day), seat)) == [:blocked, :straggling]
}
