import ./helpers { pair_after }
import ./sites { Step }

test "a reload is logged by what it did, even among others of the same minute" {
  steps: List<Step> = [:reloaded(0), :issued, :reloaded(0), :copied(0), :reloaded(0), :reloaded(0)]
  log = entries([pair_after(steps)]).reversed()
  expect [0, 2, 4, 5].map(i => log[i].text) == [
    "a reloaded, with nothing new",
    "a reloaded the old file",
    "a reloaded and moved",
    "a reloaded, with nothing new",
  ]
  expect log.map(entry => entry.is_trouble) == [false, false, true, false, false, false]
}
