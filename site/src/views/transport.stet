// The controls that move through the season.
import ../calendar { hour, moment_text }
import ../player
import ../season

pub view Transport() {
  <section class="transport panel" aria-label="Playback">
    <Scrubber/>
  </section>
}

view Scrubber() {
  <div class="scrubber">
    <input
      type="range"
      aria-label="Time in the season"
      aria-valuetext={moment_text(player.now)}
      min="0"
      max={season.end / hour}
      value={player.now / hour}
      on.input={player.seek(value * hour)}
    />
  </div>
}
