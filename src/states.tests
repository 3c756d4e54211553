fn move(text: Str, next: Size) -> Move { Move { text: text.char_list(), next } }

fn state(pending: Str, fallback: Str, moves: [(Char, Move)]) -> State {
  State { pending: pending.char_list(), fallback: fallback.char_list(), moves: Map.of_pairs(moves) }
}

// The table for `n -> ん`, `na -> な` and `e -> え`.
fn small_table() -> Table {
  Table.from_states([
    state("", "", [('n', move("", 1)), ('e', move("え", start))]),
    state("n", "ん", [('a', move("な", start))]),
  ]) else panic("the table is well formed")
}

expect small_table().press(1, 'a') == move("な", start)
expect small_table().press(1, 'e') == move("んえ", start)
expect small_table().press(1, 'n') == move("ん", 1)
expect small_table().press(1, '?') == move("ん?", start)
expect small_table().press(start, '?') == move("?", start)

expect small_table().feed("enan".char_list()) == move("えな", 1)
expect small_table().final_text("enan".char_list()) == "えなん".char_list()
expect small_table().final_text([]).is_empty()

expect Table.from_states([]) is none
expect Table.from_states([state("a", "", [])]) is none
expect Table.from_states([state("", "a", [])]) is none
expect Table.from_states([state("", "", [('a', move("", 1))])]) is none
