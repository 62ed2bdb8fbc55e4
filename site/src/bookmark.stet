// A moment as the end of a link, such as "69000/shop-3/30000.reload.shop-3". The server and the
// tries are optional.
import ./calendar { Minute }
import ./season { Pick }
import ./tries { Tries }

// `tried` is none if the link has tries that can't be used.
pub data Bookmark { at: Minute, pick: Pick?, tried: Tries? }

pub fn Bookmark.fragment(self) -> Text {
  (name, spelling) = (@pick?.name() else "", @tried?.spelling() else "")
  if not spelling.is_empty() { return "{@at}/{name}/{spelling}" }
  if name.is_empty() { "{@at}" } else { "{@at}/{name}" }
}

// It's none unless the fragment begins with a minute of the season, or has tries to answer for.
pub fn parse(fragment: Str) -> Bookmark? {
  (minute, rest) = fragment.cut('/')
  (name, spelling) = (rest else "").cut('/')
  if minute.to_int() is some(at) and 0 <= at <= season.end {
    return Bookmark { at, pick: season.find(name), tried: tries.parse(spelling else "") }
  }

  if spelling is none { none } else { Bookmark { at: 0, pick: none, tried: none } }
}
