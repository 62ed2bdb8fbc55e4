// All of the tries and what they've changed, in a sheet that leaves a wide stage in sight.
import icons { Icon }
import extra/data_table
import widgets/dialog { Sheet }
import ../calendar { moment_text }
import ../comparison { Comparison }
import ../journal
import ../keyboard
import ../player
import ../season
import ../tries { Tries, Try }

var is_open = false

pub fn open() {
  player.pause()
  @is_open = true
}

pub view TryListButton() {
  count = player.tried.list.size

  <button class="ghost opener" class.has-some={count > 0} aria-label="Your tries" on.click={open()}>
    <b><Icon name={icons.wrench}/>"{count}"</b>
    "Your tries"
  </button>
}

pub view TryList() {
  if not @is_open { return }

  count = player.tried.list.size

  // A dialog keeps its keys from the page, but the comparison is worth watching as the time moves.
  <Sheet
    side={:right}
    class="try-list"
    aria-labelledby="tries-title"
    on.close={@is_open = false}
    on.keydown={if event.key != "Escape" { keyboard.press(event) }}
  >
    <header>
      <h2 id="tries-title">"Your tries " <small>"{count} of {tries.limit}"</small></h2>
      <button class="ghost icon" aria-label="Close your tries" on.click={@is_open = false}>
        <Icon name={icons.x}/>
      </button>
    </header>
    if count == 0 {
      <p>"You haven't tried anything yet. Tap an owl, and press a button on its card."</p>
    } else {
      <Comparisons/>
      <ol>
        for number, tried in player.tried.list key number { <Row number={number} tried={tried}/> }
      </ol>
      <button on.click={remove_all()}>"Remove all"</button>
    }
  </Sheet>
}

fn remove_all() {
  player.set_tries(Tries())
  @is_open = false
}

fn remove(number: Size) {
  player.remove_try(number)
  left = player.tried.list.size
  if left == 0 { @is_open = false } else { Window.focus("remove-try-{min(number, left - 1)}") }
}

view Row(number: Size, tried: Try) {
  title = "{tried.action.verb} {tried.pick.name()}"
  report = journal.report_on_try(player.snapshots, player.tried, number)

  <li class="try site-{tried.pick.site}" class.is-trouble={report.is_trouble}>
    <div>
      <b>{title}</b>
      <small>{moment_text(tried.at)}</small>
      <p>{report.text}</p>
    </div>
    <button
      id="remove-try-{number}"
      class="ghost icon"
      aria-label="Remove try {number + 1}: {title}"
      on.click={remove(number)}
    >
      <Icon name={icons.trash_2}/>
    </button>
  </li>
}

view Comparisons() {
  live columns = [("site", "Site"), ("with_tries", "With your tries"), ("without", "Without")].map(
    ((field, label)) => data_table.column(field, label, cell_class: "wrap", has_data: false)
  )
  live table = data_table.table(
    comparison.of_touched_sites(player.tried, player.now),
    row => "{row.site}",
    @columns,
  )

  <div class="comparison">
    <h3>"As of {moment_text(player.now)}"</h3>
    <data_table.Table table={@table} label="What your tries have changed" cards={false}>
      view cell(row, field) {
        if field == "site" {
          <b class="host site-{row.site}">{season.scripts[row.site].host.cut('.').0}</b>
        } else {
          summary = if field == "without" { row.without } else { row.with_tries }
          <p>{summary.renewal}</p>
          <p>{summary.downtime}</p>
        }
      }
    </data_table.Table>
  </div>
}
