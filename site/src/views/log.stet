// What has happened so far. Each line is a way back to its moment.
import ../calendar { moment_text }
import ../journal { Entry }
import ../player
import ../season
import ./legend { Legend }

pub view EventLog() {
  live entries = journal.entries(player.snapshots)

  <section class="log panel" aria-labelledby="log-title" tabindex="-1">
    <h2 id="log-title">
      if @entries.is_empty() { "What to watch for" } else { "What has happened" }
    </h2>
    if @entries.is_empty() {
      <div class="opening"><Legend/></div>
    } else {
      <ol id="log">
        for entry in @entries { <Line entry={entry}/> }
      </ol>
    }
  </section>
}

view Line(entry: Entry) {
  fn go_back() {
    player.seek(entry.stop)
    Window.scroll("log", 0, 0)
  }

  <li class="site-{entry.site}" class.is-trouble={entry.is_trouble}>
    <button class="plain" on.click={go_back()}>
      <b>{entry.text}</b>
      if not entry.note.is_empty() { <span>{entry.note}</span> }
      <small>"{season.scripts[entry.site].host} · {moment_text(entry.at)}"</small>
    </button>
  </li>
}
