// One site's strip of the stage.
import icons { Icon }
import ../calendar { date_text, time_left_text }
import ../camera { Camera }
import ../progress
import ../replay { Snapshot }
import ../season { Pick }
import ./owl { Owl }
import ./ribbon { Ribbon }

pub view Lane(index: Size, snapshot: Snapshot, camera: Camera) {
  <section
    class="lane site-{index}"
    class.is-narrow={camera.is_narrow}
    class.is-failing={snapshot.seats().any(seat => snapshot.is_down(seat))}
    aria-label={snapshot.host}
  >
    <header>
      <h2>{snapshot.host}</h2>
      <p class="renewal is-{progress.renewal(snapshot).name}">{progress.renewal_text(snapshot)}</p>
    </header>
    <TimeLeft snapshot={snapshot}/>
    <div class="tracks">
      <FailedValidations snapshot={snapshot} camera={camera}/>
      for certificate in 0..snapshot.site.certificates.size {
        <Ribbon snapshot={snapshot} certificate={certificate} camera={camera}/>
      }
      for seat in 0..snapshot.site.servers.size {
        <Owl snapshot={snapshot} pick={Pick { site: index, seat }} camera={camera}/>
      }
    </div>
  </section>
}

// The whole lesson is the gap between these two figures.
view TimeLeft(snapshot: Snapshot) {
  on_paper = snapshot.site.minutes_left_on_paper(snapshot.now)
  as_served = snapshot.site.minutes_left_as_served(snapshot.now) else return

  <dl class="time-left">
    <div><dt>"On paper"</dt><dd>{time_left_text(on_paper)}</dd></div>
    <div class.is-short={as_served < on_paper}>
      <dt>"Actually served"</dt><dd>{time_left_text(as_served)}</dd>
    </div>
  </dl>
}

// A cross marks each place where a fresh ribbon should have started.
view FailedValidations(snapshot: Snapshot, camera: Camera) {
  for failure in snapshot.events.filter(event => event.step == :validation_failed) key failure.at {
    <span
      class="cross"
      role="img"
      aria-label="Validation failed on {date_text(failure.at)}"
      style.left="{camera.x(failure.at)}px"
    >
      <Icon name={icons.x}/>
    </span>
  }
}
