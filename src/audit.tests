import ./compiler
import ./helpers { rules_of }

const office = "n -> ん; na -> な; nya -> にゃ; yo -> よ; tt -> っ keep t"

expect passes(compiler.compile(rules_of(office)), rules_of(office))

test "a table fails the audit of rules that differ from its own" {
  other = each(
    office.replace("な", "ナ"),
    office.replace("ん", "ン"),
    office.replace(" keep t", ""),
    office.replace("yo -> よ;", ""),
    office + "; nyo -> にょ",
    office + "; z -> Z",
    "",
  )
  expect not passes(compiler.compile(rules_of(other)), rules_of(office))
  expect not passes(compiler.compile(rules_of(office)), rules_of(other))
}

test "a table fails the audit if it lacks any one of its moves" {
  complete = compiler.compile(rules_of(office))
  for index, state in complete.states {
    for key, _ in state.moves {
      var damaged = copy complete.states
      _ = damaged[index].moves.swap_remove(key)
      expect Table.from_states(damaged) is some(lacking) and not passes(lacking, rules_of(office))
    }
  }
}

test "a table fails the audit if any one state has the wrong pending keys" {
  complete = compiler.compile(rules_of(office))
  wrong = each("", "a", "nyt").char_list()
  for index in start + 1..complete.states.size {
    var damaged = copy complete.states
    damaged[index].pending = wrong
    expect Table.from_states(damaged) is some(mislabeled)
      and not passes(mislabeled, rules_of(office))
  }
}
