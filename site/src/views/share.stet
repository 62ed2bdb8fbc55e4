// Copies a link to the moment that's showing, and opens such links.
import browser { window }
import icons { Icon }
import router
import widgets/toasts
import ../bookmark { Bookmark }
import ../player
import ../selection
import ../tries { Tries }

task follow_links {
  restart on router.fragment()

  loop {
    open_link()

    // This is the only sign of a link to the address that the tab already has.
    await Window.wait_for(["popstate"])
  }
}

fn open_link() {
  linked = bookmark.parse(router.fragment()) else return
  player.set_tries(linked.tried else Tries())
  if linked.tried is none { report_bad_tries() } else { report_bad_tries.stop() }
  player.seek(linked.at)
  if linked.pick is some(pick) { selection.inspect(pick) } else { selection.close() }
}

// The toast lasts only as long as this does, so it's never left up for a later link.
action report_bad_tries() {
  restart if running

  message =
    "This link's tries are damaged, or there are over {tries.limit}, so it opened with no tries."
  _ = await toasts.show_with_button(message, "OK", kind: :warning)
}

action copy_link() {
  skip if running

  here = Bookmark { at: player.now, pick: selection.chosen, tried: player.tried }
  link = "{window.origin}{router.url.cut('#').0}#{here.fragment()}"
  if await Clipboard.write(link) {
    toasts.show("Copied a link to this moment.", kind: :success)
  } else {
    toasts.show("The browser wouldn't copy it. The link is {link}", kind: :warning, duration: 0s)
  }
}

pub view ShareButton() {
  <button class="ghost" aria-label="Link to this moment" on.click={copy_link()}>
    <Icon name={icons.link}/><span>"Link to this moment"</span>
  </button>
}
