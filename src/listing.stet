// Lists a table for people to read.
import unicode
import ./states { Table }
import ./words { spell }

// Each state has a row for each of its moves, and then one for its fallback.
pub fn text(state_table: Table) -> Text {
  var rows: List<List<Text>> = [
    with_mode(state_table, "mode", ["state", "pending keys", "key", "commits", "next"]),
  ]
  for index, state in state_table.states {
    name = "{index}"
    mode = state_table.modes[state.mode]
    pending = spell(state.pending)
    for key in state.moves.keys().sorted() {
      move = state.moves[key]
      row: List<Text> = [name, pending, spell([key]), spell(move.text), "{move.next}"]
      rows.push(with_mode(state_table, mode, row))
    }

    other: List<Text> = if index == state.retry {
      [name, pending, "(other)", "(the key)", name]
    } else {
      [name, pending, "(other, end)", spell(state.fallback), "retry in {state.retry}"]
    }

    rows.push(with_mode(state_table, mode, other))
  }

  line_up(rows)
}

// If the table has modes, they're the second column.
pub fn with_mode(state_table: Table, mode: Str, take row: List<Text>) -> List<Text> {
  if not state_table.has_modes() { return row }
  row.reserve_exact(1)  // A listing holds all its rows at once.
  row.insert(1, mode)
  row
}

// A wider cell, such as a form letter, pushes along the rest of its own row and no other.
const max_column_width = 40

fn line_up(rows: [List<Text>]) -> Text {
  var widths = [0; 6], lines = ""
  for row in rows {
    for column, cell in row {
      width = unicode.display_width(cell)
      if width <= max_column_width { widths[column] = max(widths[column], width) }
    }
  }

  for row in rows {
    var line = ""
    for column, cell in row { line.add("{unicode.pad_end(cell, widths[column])}  ") }
    lines.add("{line.trim_end()}\n")
  }

  lines
}
