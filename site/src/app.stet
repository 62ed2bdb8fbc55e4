import site
import widgets/tooltips { Tooltips }
import ./selection
import ./views/inspector { Inspector }
import ./views/log { EventLog }
import ./views/narrator { Narrator }
import ./views/stage { Stage }
import ./views/totals { Totals }
import ./views/transport { Transport }

const config = site.Config { base: "./" }

view Page() {
  <div class="page">
    <header class="masthead">
      <hgroup>
        <h1>"Renewed " <span>"and actually served"</span></h1>
        <p>"How a site goes down a month after its certificate was renewed."</p>
      </hgroup>
      <Totals/>
    </header>
    <main>
      <Narrator/>
      <Stage/>
      <div class="details" class.is-inspecting={selection.chosen is not none}>
        if selection.chosen is some(pick) { <Inspector pick={pick}/> } else { <EventLog/> }
      </div>
    </main>
    <Transport/>
    <Tooltips/>
  </div>
}
