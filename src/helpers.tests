import ./modes { Modes }
import ./rules { Layer }
import ./states { Table }
import ./table_file

// Reads rule files that have a semicolon in place of each line break, and a bar between them.
// They're named 1, 2 and so on.
pub fn layers_of(source: Str) -> List<Layer> {
  files = source.split('|').list()
  List.filled_by(files.size, at => rules.parse("{at + 1}", files[at].replace(";", "\n")))
}

// A mode needn't be named by a `switch` or `start` here.
pub fn modes_of(source: Str) -> Modes {
  layers = layers_of(source)
  expect layers.all(layer => layer.mistakes.is_empty())
  modes.combine(layers)
}

// In kana, `; -> ! switch plain` and `;k -> ""`. Plain has no rules.
pub const switching_json = `{"modes":["kana","plain"],"states":[`
  + `{"pending":"","fallback":"","moves":{";":{"text":"","next":2}},"mode":0},`
  + `{"pending":"","fallback":"","moves":{},"mode":1},`
  + `{"pending":";","fallback":"!","moves":{"k":{"text":"","next":0}},"mode":0,"retry":1}]}`
  + "\n"

pub fn switching_table() -> Table { table_file.decode(switching_json) }

// The text for @ is 40 columns wide, and that for & is 42.
pub const wide_json = `{"states":[{"pending":"","fallback":"","moves":{`
  + `"@":{"text":"ああああああああああああああああああああ","next":0},`
  + `"&":{"text":"いいいいいいいいいいいいいいいいいいいいい","next":0},`
  + `"n":{"text":"","next":1}}},`
  + `{"pending":"n","fallback":"ん","moves":{"a":{"text":"な","next":0}}}]}`
