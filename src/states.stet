// The state table, and how it answers keys. Nothing here knows about rules.

// The modes are numbered, and the first states are theirs: state 2 is mode 2 with no keys pending.
// Typing begins in this one.
pub const start = 0

// The name of the only mode, if the rules have no headings.
pub const unnamed = ""

// Commits `text`, and goes to the state whose number is `next`.
pub data Move { text: List<Char>, next: Size }

pub data State {
  pending: List<Char>,   // The keys that are waiting for a longer match.
  fallback: List<Char>,  // What's committed if the input ends, or before a key that has no move.
  moves: Map<Char, Move>,
  mode: Size = start,   // The mode in which the pending keys, or else the next key, are matched.
  retry: Size = start,  // The mode after the fallback, whose state tries a key that has no move.
}

pub type Table { pub readonly modes: List<Text>, pub readonly states: List<State> }
  claim start < @modes.size <= @states.size
  claim every mode in 0..@modes.size { @states[mode].is_start_of(mode) }
  claim every state in @states { state.mode < @modes.size and state.retry < @modes.size }
  claim every state in @states {
    every _, move in state.moves { move.next < @states.size }
  }

fn State.is_start_of(self, mode: Int) -> Bool {
  @pending.is_empty() and @fallback.is_empty() and @mode == mode and @retry == mode
}

// Returns none if a mode lacks its empty state, or a state names a mode or a state that isn't
// there.
pub fn Table.from_states(take states: List<State>, take modes: List<Text> = [unnamed]) -> Table? {
  if modes.is_empty() or modes.size > states.size { return none }
  for mode in 0..modes.size {
    if not states[mode].is_start_of(mode) { return none }
  }

  if states.any(state => state.mode >= modes.size or state.retry >= modes.size) { return none }
  if states.any(state => state.moves.any((_, move) => move.next >= states.size)) { return none }
  Table { modes, states }
}

pub fn Table.has_modes(self) -> Bool { @modes[start] != unnamed }

// A key that has no move commits the fallback, and is then tried in the state's `retry`. If it has
// no move there either, it's committed as it is.
pub fn Table.press(self, state: Size, key: Char) -> Move {
  require state < @states.size
  claim result.next < @states.size
  claim result.text == @step_text(state, key) and result.next == @step_next(state, key)

  if @states[state].moves.get(key) is some(move) { return move }
  retry = @states[state].retry
  afresh = @states[retry].moves.get(key) else Move { text: [key], next: retry }
  Move { text: @states[state].fallback + afresh.text, next: afresh.next }
}

// Presses the keys in turn, beginning in `mode`. Returns all that they commit, and where they lead.
pub fn Table.feed(self, keys: [Char], mode: Size = start) -> Move {
  require mode < @modes.size
  claim result.text == @committed(mode, keys) and result.next == @reached(mode, keys)

  var total = Move { text: [], next: mode }
  for at, key in keys {
    invariant total.text == @committed(mode, keys[..at])
      and total.next == @reached(mode, keys[..at])

    move = @press(total.next, key)
    total.text.extend(move.text)
    total.next = move.next
  }

  total
}

// The text that results from typing the keys and then ending the input.
pub fn Table.final_text(self, keys: [Char], mode: Size = start) -> List<Char> {
  require mode < @modes.size
  claim result == @text_of(mode, keys)

  fed = @feed(keys, mode)
  fed.text + @states[fed.next].fallback
}

// The same in the terms that claims use, for typing of any length.

pub spec fn Table.move_for(self, state: Int, key: Char) -> Move? {
  (try @states.get(state)).moves.get(key)
}

pub spec fn Table.fallback_of(self, state: Int) -> [Char] {
  if 0 <= state < @states.size { @states[state].fallback } else { [] }
}

pub spec fn Table.retry_of(self, state: Int) -> Int {
  claim 0 <= result < @modes.size

  if 0 <= state < @states.size { @states[state].retry } else { start }
}

pub spec fn Table.step_text(self, state: Int, key: Char) -> [Char] {
  if @move_for(state, key) is some(move) { return move.text }
  retry = @retry_of(state)
  @fallback_of(state) + if @move_for(retry, key) is some(move) { move.text } else { [key] }
}

pub spec fn Table.step_next(self, state: Int, key: Char) -> Int {
  claim 0 <= result < @states.size

  if @move_for(state, key) is some(move) { return move.next }
  retry = @retry_of(state)
  if @move_for(retry, key) is some(move) { move.next } else { retry }
}

pub spec fn Table.reached(self, mode: Int, keys: [Char]) -> Int {
  claim 0 <= result < @states.size

  key = keys.last() else return if 0 <= mode < @modes.size { mode } else { start }
  @step_next(@reached(mode, keys[..keys.size - 1]), key)
}

pub spec fn Table.committed(self, mode: Int, keys: [Char]) -> [Char] {
  key = keys.last() else return []
  earlier = keys[..keys.size - 1]
  @committed(mode, earlier) + @step_text(@reached(mode, earlier), key)
}

pub spec fn Table.text_of(self, mode: Int, keys: [Char]) -> [Char] {
  @committed(mode, keys) + @fallback_of(@reached(mode, keys))
}

pub spec fn Table.pending_after(self, mode: Int, keys: [Char]) -> [Char] {
  @states[@reached(mode, keys)].pending
}

// The mode in which the pending keys, or else the next key, will be matched.
pub spec fn Table.mode_after(self, mode: Int, keys: [Char]) -> Int {
  @states[@reached(mode, keys)].mode
}

// The mode after the last match, if the input ends here.
pub spec fn Table.last_mode(self, mode: Int, keys: [Char]) -> Int {
  @retry_of(@reached(mode, keys))
}

// Keys or text of any length. A claim about every `List<Char>` stops at the size that code can
// hold.
pub spec data Chars { chars: List<Char> }

// Whether the final text will begin with `text`, whatever is typed after `keys`.
pub spec fn Table.is_certain(self, keys: [Char], text: [Char]) -> Bool {
  every more: Chars { text.is_prefix_of(@text_of(start, keys + more.chars)) }
}

// Whether what's committed after these keys is all that's certain, and nothing else.
pub spec fn Table.commits_what_is_certain(self, keys: [Char]) -> Bool {
  every text: Chars {
    text.chars.is_prefix_of(@committed(start, keys)) == @is_certain(keys, text.chars)
  }
}

// Whether pressing `erase` after these keys removes the last pending key and commits nothing, or is
// committed itself if none is pending. Either way, the mode stays as it is.
pub spec fn Table.erases_one_key(self, keys: [Char], erase: Char) -> Bool {
  pending = @pending_after(start, keys)
  pressed = keys + [erase]
  @mode_after(start, pressed) == @mode_after(start, keys)
    and if pending.is_empty() {
      @pending_after(start, pressed).is_empty()
        and @committed(start, pressed) == @committed(start, keys) + [erase]
    } else {
      @pending_after(start, pressed) == pending[..pending.size - 1]
        and @committed(start, pressed) == @committed(start, keys)
    }
}

// Whether `more` does the same after these keys as it would if only the pending ones had been
// typed, in their mode.
pub spec fn Table.goes_on_from_pending(self, keys: [Char], more: [Char]) -> Bool {
  mode = @mode_after(start, keys)
  retyped = @pending_after(start, keys) + more
  @reached(start, keys + more) == @reached(mode, retyped)
    and @committed(start, keys + more) == @committed(start, keys) + @committed(mode, retyped)
}

// All that a press does. It leaves no erase key pending, so the rules apply to what it leaves.
pub spec fn Table.erases_and_goes_on(self, keys: [Char], erase: Char) -> Bool {
  @erases_one_key(keys, erase)
    and not @pending_after(start, keys + [erase]).has(erase)
    and every more: Chars { @goes_on_from_pending(keys + [erase], more.chars) }
}

pub proof fn committed_text_stays(state_table: Table, keys: [Char], more: [Char]) {
  claim state_table.committed(start, keys).is_prefix_of(state_table.committed(start, keys + more))
  claim state_table.committed(start, keys).is_prefix_of(state_table.text_of(start, keys + more))

  if more.size > 0 {
    committed_text_stays(state_table, keys, more[..more.size - 1])
  }
}
