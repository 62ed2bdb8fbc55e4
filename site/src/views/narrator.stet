// The current chapter of the story.
import icons { Icon }
import ../player
import ../selection
import ../story

pub view Narrator() {
  index = story.index_at(player.now)
  chapter = story.chapter_at(player.snapshots)

  <section class="narrator panel is-{chapter.tone.name}" aria-label="Story">
    <header>
      <div class="place">
        <small>"Chapter {index + 1} of {story.chapters.size}"</small>
        if player.tried.have_begun(player.now) and not story.is_last_chapter(player.now) {
          <mark>"In the original season"</mark>
        }
      </div>
      <button
        class="ghost icon small"
        aria-label="Previous chapter"
        disabled={player.now == 0}
        on.click={player.previous_chapter()}
      >
        <Icon name={icons.chevron_left}/>
      </button>
      <button
        class="ghost icon small"
        aria-label="Next chapter"
        disabled={story.is_last_chapter(player.now)}
        on.click={player.next_chapter()}
      >
        <Icon name={icons.chevron_right}/>
      </button>
    </header>
    <div class="words" aria-live="polite">
      <h2>{chapter.title}</h2>
      <p>{chapter.text}</p>
    </div>
    <footer>
      <label>
        <input
          type="checkbox"
          role="switch"
          checked={player.pauses_at_chapters}
          on.change={player.set_pauses_at_chapters(checked)}
        />
        "Pause at each chapter"
      </label>
      if chapter.subject is some(pick) {
        <button class="link" on.click={selection.inspect(pick)}>"Show me"</button>
      }
    </footer>
  </section>
}
