import ./helpers
import ./states { Move, State }

// How many characters are in each cell of a state that can be long.
data Sizes { pending: u8, move: u8, fallback: u8 }

test "each row is listed in full, with no more padding than a screen holds" (all: List<Sizes>) {
  var states: List<State> = [State { pending: [], fallback: [], moves: Map() }]
  var expected: List<Text> = ["state pending keys key commits next", `0 "" (other) (the key) 0`]
  for sizes in all {
    index = states.size
    pending = List.filled(sizes.pending, 'k')
    move = Move { text: List.filled(sizes.move, 'か'), next: index }
    fallback = List.filled(sizes.fallback, 'ư')
    states.push(State { pending, fallback, moves: Map.of_pairs([('a', move)]) })
    expected.push("{index} {spell(pending)} a {spell(move.text)} {index}")
    expected.push("{index} {spell(pending)} (other, end) {spell(fallback)} retry in 0")
  }

  listed = text(Table.from_states(states) else panic("the table is well formed"))
  lines = listed.lines()
  expect lines.map(line => line.words().list().join(" ")) == expected
  expect lines.all(line => line.count(" ") <= 120)
}

expect text(helpers.switching_table()) == """
  state  mode   pending keys  key           commits    next
  0      kana   ""            ;             ""         2
  0      kana   ""            (other)       (the key)  0
  1      plain  ""            (other)       (the key)  1
  2      kana   ;             k             ""         0
  2      kana   ;             (other, end)  !          retry in 1

  """
