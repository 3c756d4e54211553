import ./compiler
import ./helpers { modes_of }
import ./states { Move, start }

const office = "n -> ん; na -> な; nya -> にゃ; yo -> よ; tt -> っ keep t"

expect passes(compiler.compile(modes_of(office)), modes_of(office))

test "a table fails the audit of rules that differ from its own" {
  other = each(
    office.replace("な", "ナ"),
    office.replace("ん", "ン"),
    office.replace(" keep t", ""),
    office.replace("yo -> よ;", ""),
    office + "; nyo -> にょ",
    office + "; z -> Z",
    "",
  )
  expect not passes(compiler.compile(modes_of(other)), modes_of(office))
  expect not passes(compiler.compile(modes_of(office)), modes_of(other))
}

test "a table fails the audit if it lacks any one of its moves" {
  complete = compiler.compile(modes_of(office))
  for index, state in complete.states {
    for key, _ in state.moves {
      var damaged = copy complete.states
      _ = damaged[index].moves.swap_remove(key)
      expect Table.from_states(damaged) is some(lacking) and not passes(lacking, modes_of(office))
    }
  }
}

test "a table fails the audit if any one state has the wrong pending keys" {
  complete = compiler.compile(modes_of(office))
  wrong = each("", "a", "nyt").char_list()
  for index in start + 1..complete.states.size {
    var damaged = copy complete.states
    damaged[index].pending = wrong
    expect Table.from_states(damaged) is some(mislabeled)
      and not passes(mislabeled, modes_of(office))
  }
}

const switching =
  "mode x; a -> 1 switch y; abc -> 2; d -> 3 switch y; mode y; b -> 4 switch x; e -> 5"

test "a table fails the audit of rules that switch differently" {
  other = each(
    switching.replace("1 switch y", "1"),
    switching.replace("3 switch y", "3"),
    switching.replace("4 switch x", "4"),
    switching.replace("-> 2", "-> 2 switch y"),
    switching.replace("5", "6"),
    switching.replace("y", "z"),
    switching + "; start y",
  )
  expect not passes(compiler.compile(modes_of(other)), modes_of(switching))
  expect not passes(compiler.compile(modes_of(switching)), modes_of(other))
}

test "a table fails the audit if any one state has the wrong mode, or retries in the wrong one" {
  complete = compiler.compile(modes_of(switching))
  is_retry = each(false, true)
  for index in complete.modes.size..complete.states.size {
    var damaged = copy complete.states
    edit mode = if is_retry { damaged[index].retry } else { damaged[index].mode }
    mode = 1 - mode
    expect Table.from_states(damaged, complete.modes) is some(wrong)
      and not passes(wrong, modes_of(switching))
  }
}

const erasing = "erase <; " + switching

test "a table fails the audit of rules that have another erase key, or none" {
  other = each(switching, erasing.replace("<", "!"))
  expect not passes(compiler.compile(modes_of(other)), modes_of(erasing))
  expect not passes(compiler.compile(modes_of(erasing)), modes_of(other))
}

test "a table fails the audit if the erase key does anything else in any one state" {
  complete = compiler.compile(modes_of(erasing))
  text = each("", "<", "a").char_list()
  for index in 0..complete.states.size {
    for next in 0..complete.states.size {
      move = Move { text, next }
      var damaged = copy complete.states
      damaged[index].moves['<'] = move
      expect Table.from_states(damaged, complete.modes) is some(changed)
        and passes(changed, modes_of(erasing)) == (move == complete.press(index, '<'))
    }
  }
}
