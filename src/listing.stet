// Lists a table for people to read.
import unicode
import ./states { Table, start }
import ./words { spell }

// Each state has a row for each of its moves, and then one for its fallback.
pub fn text(state_table: Table) -> Text {
  var rows: List<List<Text>> = [["state", "pending keys", "key", "commits", "next"]]
  for index, state in state_table.states {
    name = "{index}"
    pending = spell(state.pending)
    for key in state.moves.keys().sorted() {
      move = state.moves[key]
      rows.push([name, pending, spell([key]), spell(move.text), "{move.next}"])
    }

    if index == start {
      rows.push([name, pending, "(other)", "(the key)", "{start}"])
    } else {
      rows.push([name, pending, "(other, end)", spell(state.fallback), "retry in {start}"])
    }
  }

  unicode.format_table(rows, [])
}
