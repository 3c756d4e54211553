// Changes a table so that it commits each character as soon as it's certain. With `ka -> か` and
// `kan -> かん`, か is committed at the a, although it isn't yet known which rule will win.
import ./states { Chars, Move, State, Table, start }

part proofs/early

// Each state's certain text is added to the moves that lead to it, and taken off the front of all
// that the state itself commits. So no typing's final text changes.
pub fn release(plain: [State]) -> List<State> {
  claim holds_nothing_back(result)

  certain = certain_texts(plain)
  var released = copy plain
  for index, edit state in released { shift(edit state, certain[index], certain) }

  proof nothing_is_left(plain, released, certain)
  released
}

// Takes `known` off the front of what the state commits, and adds what's certain after each move.
fn shift(edit state: State, known: [Char], certain: [List<Char>]) {
  proved require is_agreed(state, known, certain)
  claim is_shifted(old state, state, known, certain)

  state.fallback.remove_range(0, known.size)
  for _, edit move in state.moves {
    move.text.extend(certain[move.next])
    move.text.remove_range(0, known.size)
  }
}

// For each state, the longest text that's sure to come next, whatever is typed.
//
// The input may end, so that's at most the fallback, which also comes first for any key that has no
// move. It's then cut back to what every move agrees with. A move's future includes the certain
// text of its next state, so this repeats until nothing changes.
fn certain_texts(plain: [State]) -> List<List<Char>> {
  require plain.all(state => state.moves.all((_, move) => move.next < plain.size))
  claim is_estimate(plain, result) and are_agreed_from(0, plain, result)

  var certain = plain.map(state => state.fallback), has_changed = true
  while has_changed {
    invariant is_estimate(plain, certain)

    has_changed = false

    // Most moves lead to a later state, so going backward takes fewer rounds.
    for index, state in reverse plain {
      invariant has_changed or are_agreed_from(index, plain, certain)

      // Erasing leads backward, so a long rule takes a round for each key. This keeps those cheap.
      if certain[index].is_empty() { continue }

      for key, move in state.moves {
        invariant has_changed or are_agreed_from(index + 1, plain, certain)
        invariant has_changed or every done, made in state.moves {
          _rest.has(done) or agrees(made, certain[index], certain)
        }

        agreed = agreed_size(certain[index], move, certain[move.next])
        if agreed < certain[index].size {
          spec before = certain
          certain[index].truncate(agreed)
          proof cut_misses_nothing(plain, before, certain, index, key)
          has_changed = true
        }
      }
    }
  }

  certain
}

// How many characters at the start of `text` are sure to come if this move is made.
fn agreed_size(text: [Char], move: Move, certain_after: [Char]) -> Size {
  claim is_common_size(result, text, move.text + certain_after)

  size = common_prefix_size(text, move.text)
  if size < move.text.size { size } else { size + common_prefix_size(text[size..], certain_after) }
}

fn common_prefix_size(a: [Char], b: [Char]) -> Size {
  claim is_common_size(result, a, b)

  var size: Size = 0
  while size < a.size and size < b.size and a[size] == b[size] { size += 1 }
  size
}

// Whether no state has text that's sure to come next.
pub spec fn holds_nothing_back(all: [State]) -> Bool {
  every state in 0..all.size {
    every text: Chars { text.chars.is_empty() or not is_sure(all, state, text.chars) }
  }
}

// Whether `text` comes next after this state, whichever moves are made before the input ends.
pub spec fn is_sure(all: [State], state: Int, text: [Char]) -> Bool {
  every path: Chars { text.is_prefix_of(text_along(all, state, path.chars)) }
}

// The text that follows a state if `path` is typed, and the input ends at any key that has no move.
pub spec fn text_along(all: [State], state: Int, path: [Char]) -> [Char] {
  decreases path.size

  from = all.get(state) else return []
  key = path.first() else return from.fallback
  move = from.moves.get(key) else return from.fallback
  move.text + text_along(all, move.next, path[1..])
}

pub proof fn releases_all_that_is_certain(state_table: Table, keys: [Char]) {
  require holds_nothing_back(state_table.states)
  claim state_table.commits_what_is_certain(keys)

  committed = state_table.committed(start, keys)
  prove every text: Chars {
    if text.chars.is_prefix_of(committed) { state_table.is_certain(keys, text.chars) }
  } by {
    prove every more: Chars {
      text.chars.is_prefix_of(state_table.text_of(start, keys + more.chars))
    } by {
      states.committed_text_stays(state_table, keys, more.chars)
    }
  }

  prove every text: Chars {
    if state_table.is_certain(keys, text.chars) { text.chars.is_prefix_of(committed) }
  } by {
    certain_is_committed(state_table, keys, text.chars)
  }
}
