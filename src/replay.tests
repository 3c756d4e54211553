import ./compiler
import ./helpers { modes_of }

fn replayed(source: Str, keys: Str) -> Text {
  var lines = List<Text>()
  write(compiler.compile(modes_of(source)), keys.char_list(), line => lines.push(line))
  lines.join("\n")
}

expect replayed("ki -> き; tt -> っ keep t; te -> て; n -> ん; nya -> にゃ", "kitteny") == """
  key    committed  pending  pending keys
  k                 k        k
  i      き
  t      き         t        t
  t      きっ       t        t
  e      きって
  n      きって     ん       n
  y      きって     んy      ny
  (end)  きってんy
  """

// Keys can still be pending when all their text is committed.
expect replayed("ka -> か; kan -> かん", "kan") == """
  key    committed  pending  pending keys
  k                 k        k
  a      か                  ka
  n      かん
  (end)  かん
  """

// Spaces and control characters are made visible.
expect replayed("", "a \u{1b}") == """
  key       committed   pending  pending keys
  a         a
  " "       "a "
  "\\u001b"  "a \\u001b"
  (end)     "a \\u001b"
  """

expect replayed("a -> b", "") == "key    committed  pending  pending keys\n(end)"

test "a row's mode is that of its pending keys, and the last row's follows the last match" {
  var lines = List<Text>()
  write(helpers.switching_table(), ";k;".char_list(), line => lines.push(line))
  expect lines.join("\n") == """
    key    mode   committed  pending  pending keys
    ;      kana              !        ;
    k      kana
    ;      kana              !        ;
    (end)  plain  !
    """
}
