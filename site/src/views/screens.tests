// What the page tests share for checking what's in sight.
import test_tabs { BoundingBox, BrowserTab, css, open_blank_tab }

// A tab can't be asked for its window's size, so that's kept beside it.
pub data Screen { tab: BrowserTab, window: BoundingBox }

pub fn open_screen(width: Int, height: Int, address: Str, has_touch: Bool = false) -> Screen {
  tab = open_blank_tab()
  if has_touch { tab.add_touch_screen() }
  tab.resize(width, height)
  tab.visit(address)
  Screen { tab, window: window_of(width, height) }
}

pub fn Screen.resize(edit self, width: Int, height: Int) {
  @tab.resize(width, height)
  @window = window_of(width, height)
}

fn window_of(width: Int, height: Int) -> BoundingBox {
  BoundingBox { x: 0.0, y: 0.0, width: F64(width), height: F64(height) }
}

pub fn Screen.box(self, selector: Str) -> BoundingBox { @tab.bounding_box(css(selector)) }

pub fn Screen.boxes(self, selector: Str) -> List<BoundingBox> { @tab.bounding_boxes(css(selector)) }

pub fn is_within(inner: BoundingBox, outer: BoundingBox) -> Bool {
  outer.x <= inner.x
    and inner.x + inner.width <= outer.x + outer.width
    and outer.y <= inner.y
    and inner.y + inner.height <= outer.y + outer.height
}

// Whether each of `parts` is wholly inside the card's frame, and not scrolled out of it.
pub fn Screen.card_shows(self, parts: Str) -> Bool {
  card = @box(".inspector")
  @boxes(parts).all(part => is_within(part, card))
}

// Each of `parts` is wholly in the window, and none of `covers` touches it.
pub fn Screen.expect_in_sight(self, parts: Str, covers: Str) {
  @expect_clear(@boxes(parts), @boxes(covers))
}

fn Screen.expect_clear(self, parts: [BoundingBox], covers: [BoundingBox]) {
  for part in parts {
    expect is_within(part, @window)
    expect covers.filter(cover => cover.overlaps(part)) == []
  }
}

// The chosen owl is in sight, and so are these parts of its card.
pub fn Screen.expect_owl_and_card(self, parts: Str = ".inspector") {
  (card, controls, shown) = (@box(".inspector"), @box(".transport"), @boxes(parts))
  @expect_clear(@boxes(".owl[aria-pressed=true] svg"), [card, controls, @box(".today time")])
  expect shown.all(part => is_within(part, card))
  @expect_clear(shown, [controls])
}

// The page doesn't scroll, and nothing covers a lane, an owl, the chapter, a card or the controls.
pub fn Screen.expect_whole_replay(self) {
  page = @box(".page")
  expect page.y == 0.0 and page.height <= @window.height
  expect not @tab.overflows_horizontally(css("html"))

  (parts, panels) = (@boxes(".lane, .owl svg, .narrator"), @boxes(".inspector, .transport"))
  expect parts.size == 5 + 16 + 1
  @expect_clear(parts, panels)
  for i, panel in panels { @expect_clear([panel], panels[..i]) }
}
