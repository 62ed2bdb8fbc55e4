import ./calendar { day }
import ./helpers { pair_with }

test "a server is saved by a move up to the minute of expiry, and comes back by a later one" {
  script = pair_with([
    (1, :issued), (2, :copied(0)), (2, :copied(1)), (30, :reloaded(0)), (31, :reloaded(1)),
  ])
  expect [0, 1].map(seat => ending(script.at(30 * day), seat)) == [:saved, :down]
  expect [0, 1].map(seat => ending(script.at(31 * day), seat)) == [:saved, :came_back]
}
