// Where the replay is in the season.
import ./calendar { Minute }
import ./season

pub type Playhead { pub readonly now: Minute }
  claim 0 <= @now <= season.end

pub fn Playhead.new() -> Playhead { Playhead { now: 0 } }

pub fn Playhead.seek(edit self, to: Minute) {
  claim if 0 <= to <= season.end { @now == to }

  @now = to.clamp(0, season.end)
}
