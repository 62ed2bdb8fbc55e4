// The replay's state. All that's shown of the season is derived from `now` and `tried`.
import ./calendar { Minute }
import ./durations { landing_time }
import ./pace { Speed }
import ./playhead { Playhead }
import ./rerun
import ./season { Pick }
import ./stepping
import ./story
import ./tries { Action, Tries, Try }

// A hidden tab gets no frames, and shouldn't leap ahead when it comes back.
const longest_frame_ms = 250.0

var head = Playhead()
pub var tried = Tries()
pub var speed = Speed.normal
pub var pauses_at_chapters = false

// Where the replay runs to after a reload is tried. Moving the time in any other way forgets it.
var run_until: Minute? = none

pub live now = @head.now
pub live is_playing = @head.is_playing
pub live is_showing_hop = @run_until is not none
pub live snapshots = rerun.at(@tried, @now)

pub fn seek(to: Minute) {
  @run_until = none
  @head.seek(to)
}

pub fn next_event() { seek(stepping.next_stop(@tried, @now)) }

pub fn previous_event() { seek(stepping.previous_stop(@tried, @now)) }

pub fn next_chapter() {
  if not story.is_last_chapter(@now) { seek(story.next_start(@now)) }
}

pub fn previous_chapter() { seek(story.previous_start(@now)) }

pub fn pause() { @head.pause() }

pub fn toggle() {
  @run_until = none
  if @is_playing { @head.pause() } else { @head.play() }
}

// Returns false, and changes nothing, if there's no room for another.
pub fn add_try(action: Action, pick: Pick) -> Bool {
  if not @tried.add(Try { at: @now, action, pick }) { return false }
  pause()
  if action == :reload and @now < season.end {
    @run_until = landing_time(@now)
    @head.play()
  }

  true
}

pub fn remove_try(number: Size) { @tried.remove(number) }

pub fn set_tries(take all: Tries) { @tried = all }

pub fn set_speed(chosen: Speed) { @speed = chosen }

pub fn set_pauses_at_chapters(is_on: Bool) { @pauses_at_chapters = is_on }

task play {
  run while @is_playing

  // The playhead only stands on whole minutes, so a frame's odd fraction is carried to the next.
  var minutes_due = 0.0
  var last_frame = await Window.next_frame()
  loop {
    frame = await Window.next_frame()
    seconds = min(frame - last_frame, longest_frame_ms) / 1000.0
    last_frame = frame
    minutes_due += seconds * F64(pace.minutes_a_second(@speed, @tried, @now))
    minutes = minutes_due.floor().to_int_clamped(0, season.end)
    minutes_due -= F64(minutes)
    @head.advance(minutes, @run_until else story.next_pause(@now, @pauses_at_chapters))
  }
}
