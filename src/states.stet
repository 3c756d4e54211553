// The state table, and how it answers keys. Nothing here knows about rules.

// Typing begins in this state, and returns to it whenever no keys are pending.
pub const start = 0

// Commits `text`, and goes to the state whose number is `next`.
pub data Move { text: List<Char>, next: Size }

pub data State {
  pending: List<Char>,   // The keys that are waiting for a longer match.
  fallback: List<Char>,  // What's committed if the input ends, or before a key that has no move.
  moves: Map<Char, Move>,
}

pub type Table { pub readonly states: List<State> }
  claim @states.size > start and @states[start].fallback.is_empty()
  claim every state in @states {
    every _, move in state.moves { move.next < @states.size }
  }

// Returns none if there's no start state, something is pending in it, or a move leads nowhere.
pub fn Table.from_states(take states: List<State>) -> Table? {
  first = try states.get(start)
  if not first.pending.is_empty() or not first.fallback.is_empty() { return none }
  if states.any(state => state.moves.any((_, move) => move.next >= states.size)) { return none }
  Table { states }
}

// A key that has no move commits the fallback, and is then tried in the start state. If it has no
// move there either, it's committed as it is.
pub fn Table.press(self, state: Size, key: Char) -> Move {
  require state < @states.size
  claim result.next < @states.size
  claim result.text == @step_text(state, key) and result.next == @step_next(state, key)

  if @states[state].moves.get(key) is some(move) { return move }
  afresh = @states[start].moves.get(key) else Move { text: [key], next: start }
  Move { text: @states[state].fallback + afresh.text, next: afresh.next }
}

// Presses the keys in turn, from the start. Returns all that they commit, and where they lead.
pub fn Table.feed(self, keys: [Char]) -> Move {
  claim result.text == @committed(keys) and result.next == @reached(keys)

  var total = Move { text: [], next: start }
  for at, key in keys {
    invariant total.text == @committed(keys[..at]) and total.next == @reached(keys[..at])

    move = @press(total.next, key)
    total.text.extend(move.text)
    total.next = move.next
  }

  total
}

// The text that results from typing the keys and then ending the input.
pub fn Table.final_text(self, keys: [Char]) -> List<Char> {
  claim result == @text_of(keys)

  fed = @feed(keys)
  fed.text + @states[fed.next].fallback
}

// The same in the terms that claims use, for typing of any length.

pub spec fn Table.move_for(self, state: Int, key: Char) -> Move? {
  (try @states.get(state)).moves.get(key)
}

pub spec fn Table.fallback_of(self, state: Int) -> [Char] {
  if 0 <= state < @states.size { @states[state].fallback } else { [] }
}

pub spec fn Table.step_text(self, state: Int, key: Char) -> [Char] {
  if @move_for(state, key) is some(move) { return move.text }
  @fallback_of(state) + if @move_for(start, key) is some(move) { move.text } else { [key] }
}

pub spec fn Table.step_next(self, state: Int, key: Char) -> Int {
  claim 0 <= result < @states.size

  if @move_for(state, key) is some(move) { return move.next }
  if @move_for(start, key) is some(move) { move.next } else { start }
}

pub spec fn Table.reached(self, keys: [Char]) -> Int {
  claim 0 <= result < @states.size

  key = keys.last() else return start
  @step_next(@reached(keys[..keys.size - 1]), key)
}

pub spec fn Table.committed(self, keys: [Char]) -> [Char] {
  key = keys.last() else return []
  earlier = keys[..keys.size - 1]
  @committed(earlier) + @step_text(@reached(earlier), key)
}

pub spec fn Table.text_of(self, keys: [Char]) -> [Char] {
  @committed(keys) + @fallback_of(@reached(keys))
}

pub spec fn Table.pending_after(self, keys: [Char]) -> [Char] { @states[@reached(keys)].pending }

// Keys or text of any length. A claim about every `List<Char>` stops at the size that code can
// hold.
pub spec data Chars { chars: List<Char> }

// Whether the final text will begin with `text`, whatever is typed after `keys`.
pub spec fn Table.is_certain(self, keys: [Char], text: [Char]) -> Bool {
  every more: Chars { text.is_prefix_of(@text_of(keys + more.chars)) }
}

// Whether what's committed after these keys is all that's certain, and nothing else.
pub spec fn Table.commits_what_is_certain(self, keys: [Char]) -> Bool {
  every text: Chars {
    text.chars.is_prefix_of(@committed(keys)) == @is_certain(keys, text.chars)
  }
}

pub proof fn committed_text_stays(state_table: Table, keys: [Char], more: [Char]) {
  claim state_table.committed(keys).is_prefix_of(state_table.committed(keys + more))
  claim state_table.committed(keys).is_prefix_of(state_table.text_of(keys + more))

  if more.size > 0 {
    committed_text_stays(state_table, keys, more[..more.size - 1])
  }
}
