// The controls that move through the season.
import icons { Icon }
import ../calendar { hour, moment_text }
import ../pace { Speed }
import ../player
import ../season
import ../story

pub view Transport() {
  <section class="transport panel" aria-label="Playback">
    <div class="buttons">
      <button
        class="ghost icon"
        aria-label="Previous event"
        data-tip="Previous event"
        disabled={player.now == 0}
        on.click={player.previous_event()}
      >
        <Icon name={icons.step_back}/>
      </button>
      <PlayButton/>
      <button
        class="ghost icon"
        aria-label="Next event"
        data-tip="Next event"
        disabled={player.now == season.end}
        on.click={player.next_event()}
      >
        <Icon name={icons.step_forward}/>
      </button>
    </div>
    <Scrubber/>
    <Speeds/>
  </section>
}

view PlayButton() {
  <button class="primary play" on.click={player.toggle()}>
    if player.is_playing {
      <Icon name={icons.pause}/>"Pause"
    } else if player.now == season.end {
      <Icon name={icons.rotate_ccw}/>"Replay"
    } else {
      <Icon name={icons.play}/>"Play"
    }
  </button>
}

view Speeds() {
  <div class="segmented" role="group" aria-label="Speed">
    for speed in Speed.all {
      <button aria-pressed={speed == player.speed} on.click={player.set_speed(speed)}>
        {speed.label}
      </button>
    }
  </div>
  if player.is_playing and pace.is_slow_motion(player.tried, player.now) {
    <span class="slow-motion"><Icon name={icons.snail}/>"Slow motion"</span>
  }
}

view Scrubber() {
  <div class="scrubber">
    <input
      type="range"
      aria-label="Time in the season"
      aria-valuetext={moment_text(player.now)}
      min="0"
      max={season.end / hour}
      value={player.now / hour}
      on.pointerdown={player.pause()}
      on.input={player.seek(value * hour)}
    />
    <ChapterMarks/>
  </div>
}

view ChapterMarks() {
  <nav class="chapters" aria-label="Chapters">
    for index, chapter in story.chapters {
      <button
        class="plain is-{chapter.tone.name}"
        aria-label="Chapter {index + 1}: {chapter.title}"
        aria-current={if index == story.index_at(player.now) { "step" }}
        data-tip={chapter.title}
        data-tip-side="top"
        style.left="{100.0 * F64(chapter.at) / F64(season.end)}%"
        on.click={player.seek(chapter.at)}
      >
        "{index + 1}"
      </button>
    }
  </nav>
}
