// Keeps the chosen owl and its card in sight. This file says when to scroll, and in_sight.css says
// how much room the two of them need.
import ../player
import ../selection
import ./inspector

// It draws nothing.
pub view KeepInSight(stage_width: F64, window_width: Int) {
  // The lanes' height depends on the width, and a link opens its card before that's been measured.
  // Turning a phone can change the layout and leave the stage as wide as it was.
  task show_owl_and_top_of_card {
    restart on selection.times_inspected, stage_width, window_width

    inspector.scroll_to_top()
    scroll_to_owl()
  }

  // These two leave the card as it's been scrolled, since someone may be reading it.
  task follow_tries {
    restart on player.tried

    scroll_to_owl()
  }

  task follow_hop {
    run while player.is_showing_hop
    restart on player.now

    scroll_to_owl()
  }
}

fn scroll_to_owl() {
  if selection.chosen is some(pick) { Window.scroll_into_view(selection.owl_id(pick)) }
}
