// The timeline: a ruler, a lane for each site, and today's line across them all.
import page
import ../camera { Camera }
import ../player
import ./in_sight { KeepInSight }
import ./lane { Lane }
import ./ruler { Ruler }
import ./today { Today }

// From this width up, a window has to show all five lanes at once.
const projector_width = 1024

pub view Stage() {
  // The window stands in until the stage is measured, so that a phone starts with its own layout.
  var width = F64(Window.size().0)
  var window_width = Window.size().0
  live lens = Camera(@width, player.now, is_projected: @window_width >= projector_width)

  task follow_width {
    await page.watch_rect("#stage", box => {
      if box is some(found) { @width = found.width }
      @window_width = Window.size().0
    })
  }

  <KeepInSight stage_width={@width} window_width={@window_width}/>
  <section class="stage panel" aria-label="Certificates and the servers on them">
    <div id="stage">
      <Ruler camera={@lens}/>
      for index, snapshot in player.snapshots key index {
        <Lane index={index} snapshot={snapshot} camera={@lens}/>
      }
      <Today camera={@lens}/>
    </div>
  </section>
}
