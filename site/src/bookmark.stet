// A moment as the end of a link, such as "69000/shop-3". The server is optional.
import ./calendar { Minute }
import ./season { Pick }

pub data Bookmark { at: Minute, pick: Pick? }

pub fn Bookmark.fragment(self) -> Text {
  pick = @pick else return "{@at}"
  "{@at}/{season.scripts[pick.site].servers[pick.seat]}"
}

// It's none unless the fragment begins with a minute of the season.
pub fn parse(fragment: Str) -> Bookmark? {
  (minute, name) = fragment.cut('/')
  at = try minute.to_int()
  if not (0 <= at <= season.end) { return none }
  Bookmark { at, pick: season.find(name else "") }
}
