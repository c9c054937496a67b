// Finds where a spelling goes wrong, for marking it in red.
import diff
import unicode

// A `gap` stands where letters were left out, and nothing took their place.
pub type Piece = right(Text) | wrong(Text) | gap

pub fn mark_up(spelling: Str, site: Str) -> List<Piece> {
  letters = letters_of(spelling)
  var pieces = List<Piece>()
  for change in diff.items(letters_of(site), letters) {
    match change {
      :same(_, at) => pieces.push(:right(letters[at]))
      :removed(_) => if pieces.last() is none | some(:right(_)) { pieces.push(:gap) }
      :added(at) => {
        if pieces.last() is some(:gap) { _ = pieces.pop() }
        pieces.push(:wrong(letters[at]))
      }
    }
  }

  pieces
}

fn letters_of(name: Str) -> List<Text> {
  var letters = List<Text>()
  for letter in unicode.graphemes(name) { letters.push(letter) }
  letters
}
