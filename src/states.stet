// The state table, and how it answers keys. Nothing here knows about rules.

// Typing begins in this state, and returns to it whenever no keys are pending.
pub const start = 0

// Commits `text`, and goes to the state whose number is `next`.
pub data Move { text: List<Char>, next: Size }

pub data State {
  pending: List<Char>,   // The keys that are waiting for a longer match.
  fallback: List<Char>,  // What's committed if the input ends, or before a key that has no move.
  moves: Map<Char, Move>,
}

pub type Table { pub readonly states: List<State> }
  claim @states.size > start and @states[start].fallback.is_empty()
  claim every state in @states {
    every _, move in state.moves { move.next < @states.size }
  }

// Returns none if there's no start state, something is pending in it, or a move leads nowhere.
pub fn Table.from_states(take states: List<State>) -> Table? {
  first = try states.get(start)
  if not first.pending.is_empty() or not first.fallback.is_empty() { return none }
  if states.any(state => state.moves.any((_, move) => move.next >= states.size)) { return none }
  Table { states }
}

// A key that has no move commits the fallback, and is then tried in the start state. If it has no
// move there either, it's committed as it is.
pub fn Table.press(self, state: Size, key: Char) -> Move {
  require state < @states.size
  claim result.next < @states.size

  if @states[state].moves.get(key) is some(move) { return move }
  afresh = @states[start].moves.get(key) else Move { text: [key], next: start }
  Move { text: @states[state].fallback + afresh.text, next: afresh.next }
}

// Presses the keys in turn, from the start. Returns all that they commit, and where they lead.
pub fn Table.feed(self, keys: [Char]) -> Move {
  claim result.next < @states.size

  var total = Move { text: [], next: start }
  for key in keys {
    move = @press(total.next, key)
    total.text.extend(move.text)
    total.next = move.next
  }

  total
}

// The text that results from typing the keys and then ending the input.
pub fn Table.final_text(self, keys: [Char]) -> List<Char> {
  fed = @feed(keys)
  fed.text + @states[fed.next].fallback
}
