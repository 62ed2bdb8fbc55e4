// The line on a card that says what came of the last try on its server.
import ../calendar { moment_text }
import ../journal
import ../player
import ../season { Pick }

// A screen reader only announces changes to a status that's already there, so this one always is.
// The key makes a new line for each try, so that it's announced even if it reads as the last did.
pub view LastTry(pick: Pick) {
  <div class="last-try" role="status">
    if player.tried.last_on(pick, player.now) is some(number) {
      <Line key={number} site={pick.site} number={number}/>
    }
  </div>
}

view Line(site: Size, number: Size) {
  time = moment_text(player.tried.list[number].at)
  outcome = journal.of_try(player.snapshots[site], site, number)

  <p class.is-trouble={outcome is some(entry) and entry.is_trouble}>
    "Your last try, {time}: " <b>{journal.outcome_text(outcome)}</b>
  </p>
}
