// The replay's state. All that's shown of the season is derived from `now`.
import ./calendar { Minute }
import ./playhead { Playhead }
import ./season

var head = Playhead()

pub live now = @head.now
pub live snapshots = season.at(@now)

pub fn seek(to: Minute) { @head.seek(to) }
