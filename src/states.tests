fn move(text: Str, next: Size) -> Move { Move { text: text.char_list(), next } }

fn state(pending: Str, fallback: Str, moves: [(Char, Move)]) -> State {
  State { pending: pending.char_list(), fallback: fallback.char_list(), moves: Map.of_pairs(moves) }
}

// The table for `n -> ん`, `na -> な` and `e -> え`.
fn small_table() -> Table {
  Table.from_states([
    state("", "", [('n', move("", 1)), ('e', move("え", start))]),
    state("n", "ん", [('a', move("な", start))]),
  ]) else panic("the table is well formed")
}

expect small_table().press(1, 'a') == move("な", start)
expect small_table().press(1, 'e') == move("んえ", start)
expect small_table().press(1, 'n') == move("ん", 1)
expect small_table().press(1, '?') == move("ん?", start)
expect small_table().press(start, '?') == move("?", start)

expect small_table().feed("enan".char_list()) == move("えな", 1)
expect small_table().final_text("enan".char_list()) == "えなん".char_list()
expect small_table().final_text([]).is_empty()

expect Table.from_states([]) is none
expect Table.from_states([state("a", "", [])]) is none
expect Table.from_states([state("", "a", [])]) is none
expect Table.from_states([state("", "", [('a', move("", 1))])]) is none

// In kana, `; -> ! switch plain` and `e -> え`. In plain, `k -> "" switch kana`.
fn two_modes() -> List<State> {
  [
    state("", "", [(';', move("", 2)), ('e', move("え", start))]),
    State { ..state("", "", [('k', move("", start))]), mode: 1, retry: 1 },
    State { ..state(";", "!", []), retry: 1 },
  ]
}

test "a key that has no move is tried in the mode that the fallback leads to" {
  switching = Table.from_states(two_modes(), ["kana", "plain"]) else panic("it's well formed")
  expect switching.has_modes() and not small_table().has_modes()
  expect switching.press(2, 'e') == move("!e", 1)
  expect switching.press(2, 'k') == move("!", start)
  expect switching.final_text("e;eke;".char_list()) == "え!eえ!".char_list()
  expect switching.final_text("eke".char_list(), mode: 1) == "eえ".char_list()
}

test "each mode needs its empty state, and each state a mode" {
  expect Table.from_states(two_modes(), []) is none
  expect Table.from_states(two_modes(), ["kana"]) is none
  expect Table.from_states(two_modes(), ["kana", "plain", "vi"]) is none
  expect Table.from_states(two_modes()[..1], ["kana", "plain"]) is none

  (index, mode, retry) = each((1, 0, 1), (1, 1, 0), (2, 2, 1), (2, 0, 2))
  var damaged = two_modes()
  damaged[index].mode = mode
  damaged[index].retry = retry
  expect Table.from_states(damaged, ["kana", "plain"]) is none
}
