// A certificate, drawn from its issue date to its expiry date.
import ../calendar { date_text, span_text }
import ../camera { Camera }
import ../layout
import ../replay { Fate, Snapshot }

// A wide lane has its two figures at the right, in line with the old ribbon.
const figures_width = 165.0

pub view Ribbon(snapshot: Snapshot, certificate: Size, camera: Camera) {
  span = layout.span(snapshot, certificate, camera)
  expires = snapshot.site.certificates[certificate].expires
  fate = snapshot.fate(certificate)
  overhang = max(0.0, span.right - camera.width)
  room = if camera.is_narrow { camera.width } else { camera.width - figures_width - span.right }

  <div
    class="ribbon"
    class.is-spent={fate is :retired(_) | :failed(_)}
    style.--level="{certificate}"
    style.left="{span.left}px"
    style.width="{span.right - span.left}px"
  >
    <div class="cloth"></div>
    if span.rolled_up > 0.0 {
      <div class="roll" style.--rolled-up="{span.rolled_up}"></div>
    } else {
      <span class="expiry" style.right="{overhang}px">
        "{if expires <= snapshot.now { "expired" } else { "expires" }} {date_text(expires)}"
        if overhang > 0.0 { " →" }
      </span>
      <Ending fate={fate} camera={camera} room={room}/>
    }
  </div>
}

// What's written past a ribbon's end, on two lines if it's short of room. An outage is to scale.
view Ending(fate: Fate, camera: Camera, room: F64) {
  match fate {
    :unserved | :in_date => {}
    :retired(minutes) => {
      <span class="ending" style.max-width="{room}px">"{span_text(minutes)} to spare"</span>
    }
    :failing(minutes) | :failed(minutes) => {
      <span class="ending is-outage" style.max-width="{room}px">
        <span class="gap" style.width="{camera.x(minutes) - camera.x(0)}px"></span>
        if minutes == 0 { "just went down" } else { "down for {span_text(minutes)}" }
      </span>
    }
  }
}
