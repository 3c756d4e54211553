import ./rules { Rules }

// Reads rules that have a semicolon in place of each line break.
pub fn rules_of(source: Str) -> Rules {
  layer = rules.parse("test", source.replace(";", "\n"))
  expect layer.mistakes.is_empty()
  layer.rules
}
