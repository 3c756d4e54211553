// Lists a table for people to read.
import unicode
import ./states { Table, start }
import ./words { spell }

// Each state has a row for each of its moves, and then one for its fallback.
pub fn text(state_table: Table) -> Text {
  var rows: List<List<Text>> = [["state", "pending keys", "key", "commits", "next"]]
  for index, state in state_table.states {
    name = "{index}"
    pending = spell(state.pending)
    for key in state.moves.keys().sorted() {
      move = state.moves[key]
      rows.push([name, pending, spell([key]), spell(move.text), "{move.next}"])
    }

    if index == start {
      rows.push([name, pending, "(other)", "(the key)", "{start}"])
    } else {
      rows.push([name, pending, "(other, end)", spell(state.fallback), "retry in {start}"])
    }
  }

  line_up(rows)
}

// A wider cell, such as a form letter, pushes along the rest of its own row and no other.
const max_column_width = 40

fn line_up(rows: [List<Text>]) -> Text {
  var widths = [0; 5], lines = ""
  for row in rows {
    for column, cell in row {
      width = unicode.display_width(cell)
      if width <= max_column_width { widths[column] = max(widths[column], width) }
    }
  }

  for row in rows {
    var line = ""
    for column, cell in row { line.add("{unicode.pad_end(cell, widths[column])}  ") }
    lines.add("{line.trim_end()}\n")
  }

  lines
}
