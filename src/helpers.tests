import ./rules { Rules }
import ./states { Table }
import ./table_file

// Reads rules that have a semicolon in place of each line break.
pub fn rules_of(source: Str) -> Rules {
  layer = rules.parse("test", source.replace(";", "\n"))
  expect layer.mistakes.is_empty()
  layer.rules
}

// In kana, `; -> ! switch plain` and `;k -> ""`. Plain has no rules.
pub fn switching_table() -> Table {
  table_file.decode(
    `{"modes":["kana","plain"],"states":[`
      + `{"pending":"","fallback":"","moves":{";":{"text":"","next":2}},"mode":0},`
      + `{"pending":"","fallback":"","moves":{},"mode":1},`
      + `{"pending":";","fallback":"!","moves":{"k":{"text":"","next":0}},"mode":0,"retry":1}]}`
  )
}
