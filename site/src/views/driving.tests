// What the page tests share.
import test_tabs { BrowserTab, css, open_tab, wait }
import ../calendar { Minute, hour }
import ./screens { open_screen }

// Each site has four. They move some owls as early as can be, and cdn-4 only once it has fallen.
pub const twenty_tries = "1620.copy.web-3,1620.reload.web-3,1700.reload.web-3,18820.reload.web-1,"
  + "9000.reload.api-1,9000.fix.api-2,33720.copy.api-1,33720.reload.api-1,"
  + "18000.copy.mx-2,20000.fix.mx-2,20000.copy.mx-2,20000.reload.mx-2,"
  + "25800.copy.shop-3,25800.reload.shop-3,69500.copy.shop-1,69500.fix.shop-4,"
  + "49000.reload.cdn-2,80640.reload.cdn-4,86000.copy.cdn-4,86000.reload.cdn-4"

pub fn open_at(at: Minute) -> BrowserTab {
  tab = open_tab("/")
  scrub(tab, at)
  tab
}

pub fn open_sized(width: Int, height: Int, address: Str) -> BrowserTab {
  open_screen(width, height, address).tab
}

pub fn scrub(tab: BrowserTab, to: Minute) { tab.type("Time in the season", "{to / hour}") }

pub fn today(tab: BrowserTab) -> Text { tab.texts(css(".today"))[0] }

pub fn hours_shown(tab: BrowserTab) -> Int {
  tab.value("Time in the season").to_int() else panic("the slider has no value")
}

pub fn owl(name: Str) -> Text { css(".owl[data-server={name}]") }

// What follows the # in a link to the moment that's showing.
pub fn copy_link(tab: BrowserTab) -> Text? {
  tab.click("Link to this moment")
  link = try tab.copied()
  Text(try link.cut('#').1)
}

pub fn standing(tab: BrowserTab) -> Text { tab.texts(css(".standing > *")).join(", ") }

// A wait has to run every frame, so a test that plays is much quicker with few of them. Four a
// second is the fewest that the player keeps time with, and at 1× each is then four and a half
// hours.
pub fn use_long_frames(tab: BrowserTab) { tab.set_frame_rate(4) }

// Presses a button that may set the replay running.
pub fn start(tab: BrowserTab, button: Str) {
  use_long_frames(tab)
  tab.click(button)
}

// Reloads the card's server, and waits for the hop to end.
pub fn reload(tab: BrowserTab) {
  start(tab, "Reload now")
  wait(3s)
}

pub fn marks(tab: BrowserTab) -> List<Text> { tab.texts(css(".check em")) }
