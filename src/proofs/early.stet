// Why `release` leaves no certain text uncommitted.
part of early

// Whether the two texts begin with exactly `size` characters in common.
spec fn is_common_size(size: Int, a: [Char], b: [Char]) -> Bool {
  0 <= size <= a.size
    and size <= b.size
    and a[..size] == b[..size]
    and (size == a.size or size == b.size or a[size] != b[size])
}

// Whether each state's entry in `certain` includes all the text that's sure to follow it.
spec fn misses_nothing(plain: [State], certain: [List<Char>]) -> Bool {
  every state, known in certain {
    every text: Chars {
      if is_sure(plain, state, text.chars) { text.chars.is_prefix_of(known) }
    }
  }
}

// Whether each state's entry is at most its fallback, and at least what's sure to follow it.
spec fn is_estimate(plain: [State], certain: [List<Char>]) -> Bool {
  certain.size == plain.size
    and misses_nothing(plain, certain)
    and every at, state in plain { certain[at].is_prefix_of(state.fallback) }
}

spec fn agrees(move: Move, known: [Char], certain: [List<Char>]) -> Bool {
  move.next < certain.size and known.is_prefix_of(move.text + certain[move.next])
}

// Whether every way out of this state begins with `known`.
spec fn is_agreed(state: State, known: [Char], certain: [List<Char>]) -> Bool {
  known.is_prefix_of(state.fallback)
    and every _, move in state.moves { agrees(move, known, certain) }
}

spec fn are_agreed_from(first: Int, plain: [State], certain: [List<Char>]) -> Bool {
  certain.size == plain.size
    and every at, state in plain { at < first or is_agreed(state, certain[at], certain) }
}

// Whether `released` is the state `plain`, with each state's certain text moved ahead of it.
spec fn is_shifted(plain: State, released: State, known: [Char], certain: [List<Char>]) -> Bool {
  plain.fallback == known + released.fallback
    and (every key, _ in released.moves { plain.moves.has(key) })
    and every key, move in plain.moves {
      released.moves.get(key) is some(shifted)
        and shifted.next == move.next
        and move.next < certain.size
        and move.text + certain[move.next] == known + shifted.text
    }
}

proof fn sure_along(all: [State], state: Int, text: [Char], path: [Char]) {
  require is_sure(all, state, text)
  claim text.is_prefix_of(text_along(all, state, path))
}

// Text that's sure to follow a state is either in a move's own text, or sure to follow that move.
proof fn sure_after_move(
  plain: [State],
  certain: [List<Char>],
  state: Int,
  key: Char,
  text: [Char],
) {
  require certain.size == plain.size, misses_nothing(plain, certain), 0 <= state < plain.size
  require plain[state].moves.has(key), plain[state].moves[key].next < plain.size
  require is_sure(plain, state, text)
  claim agrees(plain[state].moves[key], text, certain)

  move = plain[state].moves[key]
  sure_along(plain, state, text, [key])
  if text.size <= move.text.size { return }
  rest = text[move.text.size..]
  prove every path: Chars { rest.is_prefix_of(text_along(plain, move.next, path.chars)) } by {
    sure_along(plain, state, text, [key] + path.chars)
  }
}

// So nothing that's sure is lost when a state's text is cut back to what one move agrees with.
proof fn cut_misses_nothing(
  plain: [State],
  certain: [List<Char>],
  cut: [List<Char>],
  state: Int,
  key: Char,
) {
  require certain.size == plain.size, cut.size == plain.size, 0 <= state < plain.size
  require misses_nothing(plain, certain)
  require every at, known in cut { at == state or known == certain[at] }
  require cut[state].is_prefix_of(certain[state])
  require plain[state].moves.get(key) is some(move)
    and move.next < plain.size
    and is_common_size(cut[state].size, certain[state], move.text + certain[move.next])
  claim misses_nothing(plain, cut)

  prove every text: Chars {
    if is_sure(plain, state, text.chars) { text.chars.is_prefix_of(cut[state]) }
  } by {
    sure_after_move(plain, certain, state, key, text.chars)
  }
}

proof fn shifted_text(
  plain: [State],
  released: [State],
  certain: [List<Char>],
  state: Int,
  path: [Char],
) {
  require released.size == plain.size, certain.size == plain.size, 0 <= state < plain.size
  require every at in 0..plain.size { is_shifted(plain[at], released[at], certain[at], certain) }
  claim text_along(plain, state, path) == certain[state] + text_along(released, state, path)
  decreases path.size

  key = path.first() else return
  move = plain[state].moves.get(key) else return
  shifted_text(plain, released, certain, move.next, path[1..])
}

// Any text that was still sure after the release would make a state's certain text longer.
proof fn nothing_is_left(plain: [State], released: [State], certain: [List<Char>]) {
  require released.size == plain.size, certain.size == plain.size, misses_nothing(plain, certain)
  require every at in 0..plain.size { is_shifted(plain[at], released[at], certain[at], certain) }
  claim holds_nothing_back(released)

  prove every state in 0..released.size {
    every text: Chars {
      if is_sure(released, state, text.chars) { text.chars.is_empty() }
    }
  } by {
    longer = certain[state] + text.chars
    prove every path: Chars { longer.is_prefix_of(text_along(plain, state, path.chars)) } by {
      shifted_text(plain, released, certain, state, path.chars)
    }
  }
}

proof fn certain_after(state_table: Table, keys: [Char], text: [Char], more: Chars) {
  require state_table.is_certain(keys, text)
  claim text.is_prefix_of(state_table.text_of(start, keys + more.chars))
}

// Each path from the state that some keys reach is one of the ways to go on typing.
proof fn certain_along(state_table: Table, keys: [Char], text: [Char], path: [Char]) {
  require state_table.is_certain(keys, text)
  claim text.is_prefix_of(
    state_table.committed(start, keys)
      + text_along(state_table.states, state_table.reached(start, keys), path)
  )
  decreases path.size

  certain_after(state_table, keys, text, Chars { chars: [] })
  prove keys + [] == keys

  key = path.first() else return
  if state_table.move_for(state_table.reached(start, keys), key) is none { return }
  prove every more: Chars {
    text.is_prefix_of(state_table.text_of(start, keys + [key] + more.chars))
  } by {
    certain_after(state_table, keys, text, Chars { chars: [key] + more.chars })
    prove keys + [key] + more.chars == keys + ([key] + more.chars)
  }

  certain_along(state_table, keys + [key], text, path[1..])
}

proof fn certain_is_committed(state_table: Table, keys: [Char], text: [Char]) {
  require holds_nothing_back(state_table.states), state_table.is_certain(keys, text)
  claim text.is_prefix_of(state_table.committed(start, keys))

  committed = state_table.committed(start, keys)
  state = state_table.reached(start, keys)
  certain_along(state_table, keys, text, [])
  if text.size <= committed.size { return }
  rest = Chars { chars: text[committed.size..] }
  prove every path: Chars {
    rest.chars.is_prefix_of(text_along(state_table.states, state, path.chars))
  }
}
