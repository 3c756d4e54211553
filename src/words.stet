// How keys and text are written, both in rule files and in what the program prints. A word is
// either bare, or in double quotes with JSON's escapes.
import json
import scan
import unicode

pub data Word { chars: List<Char>, is_quoted: Bool }

pub table WordError | message: Str {
  unclosed_quote    | `a quote isn't closed (for the key " itself, write "\"")`
  bad_escape        | `a quoted word has a bad escape or a raw control character`
  text_after_quote  | "a closing quote needs a space after it"
}

// Splits a line at white space, up to a word that begins with #, which starts a comment.
pub fn split(line: Str) -> List<Word> {
  var scanner = scan.new(line), words = List<Word>()
  loop {
    _ = scanner.eat_chars_while(is_gap)
    match scanner.peek() {
      none | some('#') => return words
      some('"') => words.push(Word { chars: read_quoted(edit scanner), is_quoted: true })
      some(_) => {
        bare = scanner.eat_chars_while(c => not is_gap(c))
        words.push(Word { chars: bare.char_list(), is_quoted: false })
      }
    }
  }
}

// The line's first two words, exactly as they're written, with "" for one that it lacks. It looks
// inside a comment.
pub fn first_two(line: Str) -> (Str, Str) {
  var scanner = scan.new(line)
  _ = scanner.eat_chars_while(is_gap)
  first = scanner.eat_chars_while(c => not is_gap(c))
  _ = scanner.eat_chars_while(is_gap)
  (first, scanner.eat_chars_while(c => not is_gap(c)))
}

// A byte order mark counts as white space. Joining files leaves one in the middle, where it would
// otherwise be an invisible key.
fn is_gap(c: Char) -> Bool { c.is_space() or c == '\u{feff}' }

fn read_quoted(edit scanner: scan.Scanner) -> List<Char> {
  start = scanner.offset()
  _ = scanner.next()
  while not scanner.eat(`"`) {
    _ = scanner.eat(`\`)
    if scanner.next() is none { fail WordError.unclosed_quote }
  }

  text = json.decode_strict<Text>(scanner.text_since(start)) catch _ { fail WordError.bad_escape }
  if scanner.peek() is some(next) and not is_gap(next) { fail WordError.text_after_quote }
  text.char_list()
}

// Whether this is a word of the syntax, such as the arrow. A quoted word never is.
pub fn Word.is_keyword(self, keyword: Str) -> Bool {
  not @is_quoted and @chars == keyword.char_list()
}

// The first character that `spell` would escape. Quotes say that such a character is meant.
pub fn Word.first_unprintable(self) -> Char? {
  if @is_quoted { none } else { @chars.first_where(needs_escape) }
}

// Whether it's unquoted, and not in Unicode's composed form. Quotes say that its spelling is meant.
pub fn Word.is_uncomposed(self) -> Bool { not @is_quoted and not is_composed(@chars) }

fn is_composed(chars: [Char]) -> Bool {
  text = Text.from_chars(chars)
  unicode.nfc(text) == text
}

// Whether a mode can have this name. One that can is always safe to show.
pub fn is_name(chars: [Char]) -> Bool { can_be_bare(chars) and chars != ['-', '>'] }

fn can_be_bare(chars: [Char]) -> Bool {
  chars.first() is some(first)
    and first is not '"' | '#'
    and chars.all(c => c != ' ' and not needs_escape(c))
}

// Writes the characters as one word that `split` reads back, and that's safe to show on a terminal.
pub fn spell(chars: [Char]) -> Text {
  if can_be_bare(chars) { Text.from_chars(chars) } else { quote(chars) }
}

// The same for keys in a rule file, which also need quotes if they aren't composed.
pub fn spell_keys(keys: [Char]) -> Text {
  if is_composed(keys) { spell(keys) } else { quote(keys) }
}

fn quote(chars: [Char]) -> Text {
  var quoted = "\""
  for c in chars {
    match c {
      '"' | '\\' => quoted.add("\\{c}")
      '\t' => quoted.add(`\t`)
      '\n' => quoted.add(`\n`)
      _ if needs_escape(c) => quoted.add(unicode_escape(c))
      else => quoted.push_char(c)
    }
  }

  quoted + "\""
}

fn needs_escape(c: Char) -> Bool { c.is_unsafe_to_print() or not unicode.is_printable(c) }

// As in JSON, a character beyond U+FFFF is written as a surrogate pair.
fn unicode_escape(c: Char) -> Text {
  code = Int(c)
  if code <= 0xffff { return "\\u{code.hex(4)}" }
  offset = code - 0x10000
  "\\u{(0xd800 + offset / 0x400).hex(4)}\\u{(0xdc00 + offset % 0x400).hex(4)}"
}
