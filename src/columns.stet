// The columns that `show` and `replay` print.
import unicode
import ./states { Table }

// If the table has modes, they're the second column.
pub fn with_mode(state_table: Table, mode: Str, take row: List<Text>) -> List<Text> {
  if not state_table.has_modes() { return row }
  row.reserve_exact(1)  // A listing holds all its rows at once.
  row.insert(1, mode)
  row
}

// Measure every row, and then line each one up. This keeps only the widths, and no rows.
pub type Columns { widths: List<Int>, max_width: Int? }

// A cell that's wider than `max_width` pushes along the rest of its own row, and no other.
pub fn Columns.new(max_width: Int? = none) -> Columns { Columns { widths: [], max_width } }

pub fn Columns.measure(edit self, row: [Text]) {
  @widths.grow_to(row.size, 0)
  for column, cell in row {
    width = unicode.display_width(cell)
    if @max_width is some(limit) and width > limit { continue }
    @widths[column] = max(@widths[column], width)
  }
}

const gap = "  "

// The row has to have been measured.
pub fn Columns.line_up(self, row: [Text]) -> Text {
  var line = ""
  for column, cell in row {
    line.add(unicode.pad_end(cell, @widths[column]))
    line.add(gap)
  }

  line.truncate(line.trim_end().size)
  line
}
