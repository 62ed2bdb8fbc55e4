// What has happened so far. Each line is a way back to its moment.
import ../calendar { Minute, moment_text }
import ../journal { Entry }
import ../player
import ../season
import ../selection
import ./legend { Legend }

pub view EventLog() {
  live entries = journal.entries(player.snapshots)
  live paused_at: Minute? = if player.is_playing { none } else { player.now }

  // A browser holds a scrolled list still as lines come and go, which would hide the latest ones.
  // On a short screen a card takes the log's place, and it can't be scrolled until it's back.
  task show_latest {
    restart on @entries.size, player.tried, @paused_at, selection.chosen is none

    await next_draw()
    Window.scroll("log", 0, 0)
  }

  <section class="log panel" aria-labelledby="log-title" tabindex="-1">
    <h2 id="log-title">
      if @entries.is_empty() { "What to watch for" } else { "What has happened" }
    </h2>
    if @entries.is_empty() {
      <div class="opening"><Legend/></div>
    } else {
      <ol id="log">
        for entry in @entries { <Line entry={entry}/> }
      </ol>
    }
  </section>
}

view Line(entry: Entry) {
  <li class="site-{entry.site}" class.is-trouble={entry.is_trouble}>
    <button class="plain" on.click={player.seek(entry.stop)}>
      <b>{entry.text}</b>
      if not entry.note.is_empty() { <span>{entry.note}</span> }
      <small>
        if entry.try_number is not none { <mark>"Your try"</mark> " " }
        "{season.scripts[entry.site].host} · {moment_text(entry.at)}"
      </small>
    </button>
  </li>
}
