// The line on a card that says what came of the last try on its server.
import ../calendar { moment_text }
import ../journal
import ../player
import ../season { Pick }

// A screen reader only announces changes to a status that's already there, so this one always is.
// The key makes a new line for each try, so that it's announced even if it reads as the last did.
pub view LastTry(pick: Pick) {
  <div class="last-try" role="status">
    if player.tried.last_on(pick, player.now) is some(number) {
      <Line key={number} number={number}/>
    }
  </div>
}

view Line(number: Size) {
  time = moment_text(player.tried.list[number].at)
  report = journal.report_on_try(player.snapshots, player.tried, number)

  <p class.is-trouble={report.is_trouble}>
    "Your last try, {time}: " <b>{report.text}</b>
  </p>
}
