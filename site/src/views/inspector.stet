// What one server is serving, and which step it missed.
import icons { Icon }
import ../calendar { date_text, time_left_text }
import ../checklist { Check }
import ../diagnosis
import ../player
import ../replay { Snapshot }
import ../season { Pick }
import ../selection
import ./last_try { LastTry }
import ./try_buttons { TryButtons }
import ./try_list { TryListButton }

pub view Inspector(pick: Pick) {
  (snapshot, seat) = (player.snapshots[pick.site], pick.seat)
  server = snapshot.site.servers[seat]
  standing = diagnosis.standing(snapshot, seat)

  <section
    id="card"
    class="inspector panel site-{pick.site} is-{standing.name}"
    aria-label="About {server.name}"
  >
    <header>
      <h2>{server.name} " " <small>{snapshot.host}</small></h2>
      <div class="to-list"><TryListButton/></div>
      <button class="ghost icon" aria-label="Close" on.click={selection.close()}>
        <Icon name={icons.x}/>
      </button>
    </header>
    <p class="standing">
      <strong>
        {time_left_text(snapshot.minutes_left(seat))}
        if standing != :down { " left" }
      </strong>
      <span>{standing.label}</span>
    </p>
    <p class="verdict" role="status">{checklist.verdict(snapshot, seat)}</p>
    <TryButtons pick={pick}/>
    <LastTry pick={pick}/>
    <div id="findings" class="findings">
      <ol>
        for check in checklist.checks(snapshot, seat) { <CheckRow check={check}/> }
      </ol>
      <dl>
        <Held label="On its disk" snapshot={snapshot} certificate={server.on_disk}/>
        <Held label="What visitors get" snapshot={snapshot} certificate={server.serving}/>
      </dl>
    </div>
  </section>
}

// The window's size decides whether it's the whole card that scrolls, or only its findings.
pub fn scroll_to_top() {
  Window.scroll("card", 0, 0)
  Window.scroll("findings", 0, 0)
}

view CheckRow(check: Check) {
  <li class="check is-{check.mark.name}">
    <span class="mark">
      match check.mark {
        :done => <Icon name={icons.check}/>
        :missed | :failed => <Icon name={icons.x}/>
        :due => <Icon name={icons.arrow_right}/>
        :pending => {}
      }
    </span>
    <b>{check.title}</b>
    <em>{check.mark.label}</em>
    if not check.detail.is_empty() { <small>{check.detail}</small> }
  </li>
}

view Held(label: Str, snapshot: Snapshot, certificate: Size) {
  site = snapshot.site
  is_old = certificate != site.newest()
  age = if is_old { "Old" } else if site.is_renewed() { "New" } else { "Current" }

  <div class="held" class.is-old={is_old}>
    <dt>{label}</dt>
    <dd>"{age}, to {date_text(site.certificates[certificate].expires)}"</dd>
  </div>
}
