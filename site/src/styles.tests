// A CSS transition or animation runs on the viewer's clock, so it would make a moment's look depend
// on how it was reached. Page tests can't see one, since each of their steps finishes them all.
import html/css_syntax

const page_sheet: Str = embed "../style.css"
const sources: [(Str, Str)] = embed "../src/"

// Each declaration that's about a transition or an animation, whichever rule it's in.
fn timed_declarations(sheet: Str) -> List<Text> {
  pieces = css_syntax.strip_comments(sheet).lower_ascii().replace("\{", ";").replace("}", ";")
  pieces.split(';')
    .list()
    .filter(piece => piece.contains("transition") or piece.contains("animation"))
    .map(piece => Text(piece.trim()))
}

test timed_declarations {
  `/* animation: no */ .owl { color: red }`                   => []
  `.owl { color: red; animation: fade 2s infinite }`          => ["animation: fade 2s infinite"]
  `@media print { a:hover { -webkit-Transition-delay:1s; } }` => ["-webkit-transition-delay:1s"]
}

test "no style sheet has a transition or an animation, and the look's transitions are turned off" {
  expect timed_declarations(page_sheet) == ["transition: none"]
  sheets = sources.filter(((name, _)) => name.ends_with(".css"))
  expect sheets.any(((name, _)) => name == "views/owl_drawing.css")
  for (name, sheet) in sheets { expect (name, timed_declarations(sheet)) == (name, []) }
}
