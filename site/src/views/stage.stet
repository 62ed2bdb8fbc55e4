// The timeline: a ruler, a lane for each site, and today's line across them all.
import page
import ../calendar { moment_text }
import ../camera { Camera }
import ../player
import ./lane { Lane }
import ./ruler { Ruler }

pub view Stage() {
  var width = 1000.0
  live lens = Camera(@width, player.now)

  task follow_width {
    await page.watch_rect("#stage", box => if box is some(found) { @width = found.width })
  }

  <section class="stage panel" aria-label="Certificates and the servers on them">
    <div id="stage">
      <Ruler camera={@lens}/>
      for index, snapshot in player.snapshots key index {
        <Lane index={index} snapshot={snapshot} camera={@lens}/>
      }
      <div class="today" style.left="{@lens.x(player.now)}px">
        <time>{moment_text(player.now)}</time>
      </div>
    </div>
  </section>
}
