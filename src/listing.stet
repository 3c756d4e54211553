// Lists a table for people to read.
import ./columns { Columns, with_mode }
import ./states { Table }
import ./words { spell }

// A wider cell, such as a form letter, doesn't widen its column.
const max_column_width = 40

// Each state has a row for each of its moves, and then one for its fallback.
pub fn text(state_table: Table) -> Text {
  var rows: List<List<Text>> = [
    with_mode(state_table, "mode", ["state", "pending keys", "key", "commits", "next"]),
  ]
  for index, state in state_table.states {
    name = "{index}"
    mode = state_table.modes[state.mode]
    pending = spell(state.pending)
    for key in state.moves.keys().sorted() {
      move = state.moves[key]
      row: List<Text> = [name, pending, spell([key]), spell(move.text), "{move.next}"]
      rows.push(with_mode(state_table, mode, row))
    }

    other: List<Text> = if index == state.retry {
      [name, pending, "(other)", "(the key)", name]
    } else {
      [name, pending, "(other, end)", spell(state.fallback), "retry in {state.retry}"]
    }

    rows.push(with_mode(state_table, mode, other))
  }

  var columns = Columns(max_column_width), lines = ""
  for row in rows { columns.measure(row) }
  for row in rows { lines.add("{columns.line_up(row)}\n") }
  lines
}
