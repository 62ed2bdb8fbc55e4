import ./calendar { april, hour }
import ./helpers { pair_after, pair_with }
import ./season

// The first server's card, as each step's mark and words.
fn card(steps: [(Int, Step)], now: Int) -> List<Text> {
  checks(pair_with(steps).at(now), 0)
    .map(check => Text("{check.mark.label}. {check.detail}".trim()))
}

test "a late file's reload is due for a day and then missed, and an earlier one is still mentioned" {
  steps: List<(Int, Step)> = [(0, :issued), (1, :reloaded(0)), (9, :copied(0)), (10, :copied(0))]
  expect card(steps, each(9 * day, 10 * day - 1))[2]
    == "Due now. Tue Mar 2, 00:00. It reloaded the old file."
  expect card(steps, 10 * day)[2] == "Missed. Tue Mar 2, 00:00. It reloaded the old file."
}

test "a server that's down is due its reload only if it's a straggler" {
  expect card([(0, :issued), (31, :copied(0))], 31 * day)[2] == "Due now."
  expect card([(30, :issued), (31, :copied(0))], 31 * day)[2] == "Not yet."
}

test "a prompt file's reload isn't missed until the rollout should be over" {
  steps: List<(Int, Step)> = [(0, :issued), (0, :copied(0))]
  expect card(steps, 2 * day - 1)[2] == "Not yet."
  expect card(steps, 2 * day)[2] == "Missed. Nothing has told it to reload."
}

test "a reload that failed before the file came is mentioned, and isn't blamed" {
  expect card([(0, :issued), (1, :reload_failed(0)), (1, :copied(0))], 5 * day)[2]
    == "Missed. Tue Mar 2, 00:00. It failed to reload the old file."
}

test "a copy and a reload don't count when there's nothing new" {
  expect card([(0, :copied(0)), (1, :reloaded(0))], 5 * day) == ["Not yet.", "Not yet.", "Not yet."]
}

test "an earlier renewal's steps don't count for a later one" {
  expect card([(0, :issued), (1, :copied(0)), (2, :reloaded(0)), (3, :issued)], 5 * day) == [
    "Done. Thu Mar 4, 00:00.",
    "Missed. Its last copy, Tue Mar 2, 00:00, was before the issue.",
    "Not yet.",
  ]
}

test "a step that failed before the issue isn't denied either" {
  steps: List<(Int, Step)> = [
    (0, :copy_failed(0)), (1, :reload_failed(0)), (2, :issued), (5, :copied(0)),
  ]
  expect card(steps, 4 * day)[1..]
    == ["Missed. Its last copy, Mon Mar 1, 00:00, was before the issue.", "Not yet."]
  expect card(steps, 5 * day)[2] == "Due now."
  expect card(steps, 6 * day)[2]
    == "Missed. Its last reload, Tue Mar 2, 00:00, was before the issue."
}

test "a step that's repeated keeps the time when it first worked" {
  steps: List<(Int, Step)> = [
    (0, :issued), (1, :copied(0)), (2, :reloaded(0)), (3, :copied(0)), (4, :reloaded(0)),
  ]
  expect card(steps, 5 * day)[1..] == ["Done. Tue Mar 2, 00:00.", "Done. Wed Mar 3, 00:00."]
}

fn advice_after(steps: [Step]) -> Text { verdict(pair_after(steps), 0) }

// The claim only says which advice is given, by its first or last words.
test "each piece of advice is right from end to end" {
  expect advice_after([]) == "There's no new certificate for it to move to yet."
  expect advice_after([:issued])
    == "The new file hasn't been sent to it. It needs a copy, and then a reload."
  expect advice_after([:issued, :copy_failed(0)])
    == "The new file never arrived. Reloading won't help until it's copied again."
  expect advice_after([:issued, :copied(0)])
    == "The new file is on its disk, but the old one is in its memory. It needs a reload."
  expect advice_after([:issued, :copied(0), :reload_failed(0)])
    == "It has the new file, but its reload failed, so the old process carried on."
  expect advice_after([:issued, :copied(0), :reloaded(0)])
    == "It has reloaded, and is serving the new certificate."
}

test "all season, only mx-2 is ever due a reload, for three hours" {
  var due = List<(Text, Int)>()
  for now in 0..=season.end by hour {
    for snapshot in season.at(now) {
      for seat, server in snapshot.site.servers {
        if reload_check(snapshot, seat).mark == :due { due.push((server.name, now)) }
      }
    }
  }

  expect due == [20, 21, 22].map(at => (Text("mx-2"), april(9, at)))
}
