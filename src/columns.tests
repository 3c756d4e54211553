fn lined_up(take columns: Columns) -> List<Text> {
  rows: List<List<Text>> = [["a"], ["かな", "b", "c"], ["abcde", "", "d"], ["", "e", ""]]
  for row in rows { columns.measure(row) }
  rows.map(row => columns.line_up(row))
}

expect lined_up(Columns()) == ["a", "かな   b  c", "abcde     d", "       e"]
expect lined_up(Columns(max_width: 4)) == ["a", "かな  b  c", "abcde     d", "      e"]
