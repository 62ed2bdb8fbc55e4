import icons { Icon }
import site
import widgets/toasts { ToastList }
import widgets/tooltips { Tooltips }
import ./keyboard
import ./player
import ./selection
import ./views/guide { Guide }
import ./views/inspector { Inspector }
import ./views/log { EventLog }
import ./views/narrator { Narrator }
import ./views/share { ShareButton }
import ./views/stage { Stage }
import ./views/totals { Totals }
import ./views/transport { Transport }
import ./views/try_list { TryList, TryListButton }

const config = site.Config { base: "./" }

view Page() {
  var shows_guide = false

  <div class="page" on.keydown={keyboard.press(event)}>
    <header class="masthead">
      <hgroup>
        <h1>"Renewed " <span>"and actually served"</span></h1>
        <p>"How a site goes down a month after its certificate was renewed."</p>
      </hgroup>
      <TryListButton/>
      <button
        class="ghost"
        aria-label="Guide"
        on.click={
          player.pause()
          @shows_guide = true
        }
      >
        <Icon name={icons.book_open}/><span>"Guide"</span>
      </button>
      <ShareButton/>
      <Totals/>
    </header>
    <main>
      <Narrator/>
      <Stage/>
      <div class="details" class.is-inspecting={selection.chosen is not none}>
        if selection.chosen is some(pick) { <Inspector pick={pick}/> }
        <EventLog/>
      </div>
    </main>
    <Transport/>
    <TryList/>
    <Tooltips/>
    <ToastList/>
    if @shows_guide { <Guide on.close={@shows_guide = false}/> }
  </div>
}
