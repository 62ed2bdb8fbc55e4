// A certificate, drawn from its issue date to its expiry date.
import ../calendar { date_text, span_text }
import ../camera { Camera }
import ../layout
import ../replay { Fate, Snapshot }

pub view Ribbon(snapshot: Snapshot, certificate: Size, camera: Camera) {
  span = layout.span(snapshot, certificate, camera)
  expires = snapshot.site.certificates[certificate].expires
  fate = snapshot.fate(certificate)
  overhang = max(0.0, span.right - camera.width)

  <div
    class="ribbon"
    class.is-spent={fate is :retired(_) | :failed(_)}
    style.--level="{certificate}"
    style.left="{span.left}px"
    style.width="{span.right - span.left}px"
  >
    <div class="cloth"></div>
    if span.rolled_up > 0.0 {
      <div class="roll" style.--rolled-up="{span.rolled_up}"></div>
    } else {
      <span class="expiry" style.right="{overhang}px">
        "{if expires <= snapshot.now { "expired" } else { "expires" }} {date_text(expires)}"
        if overhang > 0.0 { " →" }
      </span>
      <Ending fate={fate} camera={camera}/>
    }
  </div>
}

// What's written past a ribbon's end. An outage is drawn to scale.
view Ending(fate: Fate, camera: Camera) {
  match fate {
    :unserved | :in_date => {}
    :retired(minutes) => <span class="ending">"{span_text(minutes)} to spare"</span>
    :failing(minutes) | :failed(minutes) => {
      <span class="ending is-outage">
        <span class="gap" style.width="{camera.x(minutes) - camera.x(0)}px"></span>
        if minutes == 0 { "just went down" } else { "down for {span_text(minutes)}" }
      </span>
    }
  }
}
