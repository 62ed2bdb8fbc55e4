// Where the replay is in the season, and whether it's moving.
import ./calendar { Minute }
import ./season

pub type Playhead { pub readonly now: Minute, pub readonly is_playing: Bool }
  claim 0 <= @now <= season.end
  claim not (@is_playing and @now == season.end)

pub fn Playhead.new() -> Playhead { Playhead { now: 0, is_playing: false } }

// Playing from the end starts the season again.
pub fn Playhead.play(edit self) {
  if @now == season.end { @now = 0 }
  @is_playing = true
}

pub fn Playhead.pause(edit self) { @is_playing = false }

// Whoever goes to a moment wants to look at it, so this pauses too.
pub fn Playhead.seek(edit self, to: Minute) {
  claim if 0 <= to <= season.end { @now == to }

  @now = to.clamp(0, season.end)
  @is_playing = false
}

// Plays on, but pauses exactly at `stop` or the season's end, however long the frame was.
pub fn Playhead.advance(edit self, minutes: Size, stop: Minute) {
  require stop > @now
  claim @now
    == if old @is_playing { min(old @now + minutes, min(stop, season.end)) } else { old @now }

  if not @is_playing { return }
  limit = min(stop, season.end)
  @now = min(@now + minutes, limit)
  @is_playing = @now < limit
}
