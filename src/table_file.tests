import random
import ./compiler
import ./helpers { modes_of, switching_json }
import ./model

const start_json = `{"pending":"","fallback":"","moves":{"n":{"text":"","next":1}}}`
const n_json = `{"pending":"n","fallback":"ん","moves":{"a":{"text":"な","next":0}}}`
const table_json = `{"states":[` + start_json + "," + n_json + "]}\n"

test "the saved form doesn't depend on the order of the rules" {
  source = each("n -> ん; na -> な", "na -> な; n -> ん")
  expect encode(compiler.compile(modes_of(source))) == table_json
}

test "a table reads back, whatever its characters" (key: Char, text: List<Char>, keys: List<Char>) {
  original = Table.from_states([
    State { pending: [], fallback: [], moves: Map.of_pairs([(key, Move { text, next: 1 })]) },
    State { pending: keys, fallback: text, moves: Map() },
  ]) else panic("the table is well formed")
  expect decode(encode(original)).states == original.states
}

test "any rules give the same file in any order, and it reads back" (seed: u64) {
  var rng = random.new(seed)
  var model_rules = model.random_long_rules(edit rng)
  original = compiler.compile(modes_of(model.source(model_rules))) catch _ { return }
  expect decode(encode(original)).states == original.states

  rng.shuffle(edit model_rules)
  expect encode(compiler.compile(modes_of(model.source(model_rules)))) == encode(original)
}

test "so do rules with modes, whatever the order of their headings" (seed: u64) {
  var rng = random.new(seed)
  var model_rules = model.random_rules_with_modes(edit rng)
  original = compiler.compile(modes_of("{model.source(model_rules)} | {model.headings}")) catch _ {
    return
  }

  loaded = decode(encode(original))
  expect loaded.modes == original.modes and loaded.states == original.states

  rng.shuffle(edit model_rules)
  expect encode(compiler.compile(modes_of("{model.source(model_rules)} | {model.headings}")))
    == encode(original)
}

test "a damaged table is refused" {
  expect decode(table_json) succeeds
  (part, damaged) = each(
    (`"next":1`, `"next":2`),
    (`"next":1`, `"next":-1`),
    (`"a":`, `"ab":`),
    (`"a":`, `"":`),
    (`"fallback":""`, `"fallback":"x"`),
    (`"moves":{"a"`, `"moves":{"a":{"text":"","next":0},"a"`),
    (`"fallback":"ん",`, ""),
    ("]}", ""),
  )
  expect decode(table_json.replace(part, damaged)) fails NotATable { .. }
}

test "a table with modes reads back" {
  loaded = decode(switching_json)
  expect loaded.modes == ["kana", "plain"]
  expect loaded.states.map(state => (state.mode, state.retry)) == [(0, 0), (1, 1), (0, 1)]
  expect encode(loaded) == switching_json
}

test "a table whose modes are damaged is refused" {
  (part, damaged) = each(
    (`"modes":["kana","plain"],`, ""),
    (`["kana","plain"]`, "[]"),
    (`,"plain"`, ""),
    (`"plain"`, `"plain","vi"`),
    (`"plain"`, `"kana"`),
    (`"kana"`, `""`),
    (`"kana"`, `"\u001b"`),
    (`,"mode":0}`, "}"),
    (`"mode":1`, `"mode":0`),
    (`"mode":1`, `"mode":1,"retry":0`),
    (`"mode":0,`, `"mode":2,`),
    (`"retry":1`, `"retry":2`),
  )
  expect decode(switching_json.replace(part, damaged)) fails NotATable { .. }
}

test "a table without modes has none of their fields" {
  (part, added) = each(
    (`"states"`, `"modes":null`),
    (`"moves"`, `"mode":0`),
    (`"moves"`, `"mode":null`),
    (`"moves"`, `"retry":0`),
  )
  expect decode(table_json.replace(part, "{added},{part}")) fails NotATable { .. }
}
