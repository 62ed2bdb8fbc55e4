// The keyboard's shortcuts. The guide lists these same commands.
import page
import widgets/shortcuts { Command }
import ./calendar { day, hour }
import ./player
import ./selection

pub type Action =
  | toggle
  | shift(minutes: Int)
  | previous_event
  | next_event
  | previous_chapter
  | next_chapter
  | close

pub const commands: List<Command<Action>> = [
  Command { id: :toggle, label: "Play or pause", keys: "space" },
  Command { id: :toggle, label: "Play or pause from any control", keys: "k" },
  Command { id: :shift(-day), label: "Back a day", keys: "left" },
  Command { id: :shift(day), label: "Forward a day", keys: "right" },
  Command { id: :shift(-hour), label: "Back an hour", keys: "shift+left" },
  Command { id: :shift(hour), label: "Forward an hour", keys: "shift+right" },
  Command { id: :previous_event, label: "Previous event", keys: "," },
  Command { id: :next_event, label: "Next event", keys: "." },
  Command { id: :previous_chapter, label: "Previous chapter", keys: "p" },
  Command { id: :next_chapter, label: "Next chapter", keys: "n" },
  Command { id: :close, label: "Close a server's card", keys: "escape" },
]

var listener = shortcuts.Listener()

pub fn press(event: KeyEvent) {
  // Space still has to press whichever button or switch has the focus.
  if event.key == " " and page.exists("button:focus, [role=switch]:focus") { return }

  chosen = @listener.press(event, commands) else return
  match chosen {
    :toggle => if not event.repeat { player.toggle() }
    :shift(minutes) => player.seek(player.now + minutes)
    :previous_event => player.previous_event()
    :next_event => player.next_event()
    :previous_chapter => player.previous_chapter()
    :next_chapter => player.next_chapter()
    :close => selection.close()
  }
}
