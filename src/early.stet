// Changes a table so that it commits each character as soon as it's certain. With `ka -> か` and
// `kan -> かん`, か is committed at the a, although it isn't yet known which rule will win.
import ./states { Move, State }

// Each state's certain text is added to the moves that lead to it, and taken off the front of all
// that the state itself commits. So no typing's final text changes.
pub fn release(plain: [State]) -> List<State> {
  certain = certain_texts(plain)
  var released = copy plain
  for index, edit state in released {
    known = certain[index].size
    state.fallback.remove_range(0, known)
    for _, edit move in state.moves {
      move.text.extend(certain[move.next])
      move.text.remove_range(0, known)
    }
  }

  released
}

// For each state, the longest text that's sure to come next, whatever is typed.
//
// The input may end, so that's at most the fallback, which also comes first for any key that has no
// move. It's then cut back to what every move agrees with. A move's future includes the certain
// text of its next state, so this repeats until nothing changes.
fn certain_texts(plain: [State]) -> List<List<Char>> {
  var certain = plain.map(state => state.fallback), has_changed = true
  while has_changed {
    has_changed = false

    // Most moves lead to a later state, so going backward takes fewer rounds.
    for index, state in reverse plain {
      for _, move in state.moves {
        agreed = agreed_size(certain[index], move, certain[move.next])
        if agreed < certain[index].size {
          certain[index].truncate(agreed)
          has_changed = true
        }
      }
    }
  }

  certain
}

// How many characters at the start of `text` are sure to come if this move is made.
fn agreed_size(text: [Char], move: Move, certain_after: [Char]) -> Size {
  size = common_prefix_size(text, move.text)
  if size < move.text.size { size } else { size + common_prefix_size(text[size..], certain_after) }
}

fn common_prefix_size(a: [Char], b: [Char]) -> Size {
  var size: Size = 0
  while size < a.size and size < b.size and a[size] == b[size] { size += 1 }
  size
}
