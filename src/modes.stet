// Layers the rule files into one set of rules for each mode, and checks the names and the erase key
// that they use.
import ./meaning
import ./rules { EraseKey, Keys, Layer, Mention, Mistake, Rule, Rules, Section }
import ./states { start, unnamed }
import ./words

// The modes are numbered as in a table, so the starting one is first.
pub type Modes {
  pub readonly names: List<Text>,
  pub readonly rules: List<Rules>,
  pub readonly numbers: Map<Text, Size>,
  pub readonly erase: Char?,
}
  claim start < @names.size and @rules.size == @names.size
  claim every number, name in @names { @numbers.get(name) == number }
  claim every name, number in @numbers { number < @names.size and @names[number] == name }

// The mode that follows a match of this rule in `mode`.
pub fn Modes.after(self, mode: Size, rule: Rule) -> Size {
  claim result == meaning.mode_after(self, mode, rule)

  if rule.switch is some(name) {
    @numbers.get(name) else panic("a switch to a mode that has no heading is a mistake")
  } else {
    mode
  }
}

// The modes can only be used if there are no mistakes.
pub data Layered { modes: Modes, mistakes: List<Mistake> }

// Lays each file's rules over those of the files before it, and gathers all their mistakes.
pub fn combine(layers: [Layer]) -> Layered {
  claim every number, name in result.modes.names {
    is_layered(result.modes.rules[number], layers, name)
  }

  claim result.modes.names[start] == starting_mode(layers)
  claim every layer in layers {
    every heading in layer.headings { result.modes.numbers.has(heading.name) }
  }

  claim result.modes.erase == erase_key(layers)?.key
  claim are_the_mistakes(result.mistakes, layers)

  // Rules are never split off into a mode that only a heading names.
  claim if result.mistakes.is_empty() and result.modes.names.size > 1 {
    every name in result.modes.names {
      is_switched_to(layers, name) or is_winning_start(layers, name)
    }
  }

  // The other modes are sorted, so that the order of the headings makes no difference.
  var names: List<Text> = [starting_mode(layers)]
  var numbers = Map<Text, Size>()
  numbers[names[start]] = start
  for name in headed_modes(layers).keys().sorted() {
    invariant every number in 1..names.size { has_heading(layers, names[number]) }

    if numbers.has(name) { continue }
    numbers[name] = names.size
    names.push(name)
  }

  proof if names.size > 1 { several_modes_are_named(layers, names) }
  layered = names.map(name => rules_for(layers, name))
  Layered {
    modes: Modes { names, rules: layered, numbers, erase: erase_key(layers)?.key },
    mistakes: all_mistakes(layers),
  }
}

// Within one file, a mode's own rule comes before the one for every mode.
spec fn rule_in(layer: Layer, mode: Text, keys: Keys) -> Rule? {
  layer.sections.get(:mode(mode))?.get(keys) else layer.sections.get(:every_mode)?.get(keys)
}

spec fn is_layered(layered: Rules, layers: [Layer], mode: Text) -> Bool {
  // The last file that has a rule for some keys decides them.
  is_last_used = every keys: Keys {
    every at, layer in layers {
      is_replaced = layers[at + 1..].any(later => rule_in(later, mode, keys) is not none)
      if rule_in(layer, mode, keys) is not none and not is_replaced {
        layered.get(keys) == rule_in(layer, mode, keys)
      }
    }
  }

  // No keys lose their rule, and none gain one from nowhere, or from another mode.
  is_last_used and every keys: Keys {
    layered.has(keys) == layers.any(layer => rule_in(layer, mode, keys) is not none)
  }
}

fn rules_for(layers: [Layer], mode: Text) -> Rules {
  claim is_layered(result, layers, mode)

  own_section = Section.mode(mode)
  var layered: Rules = Map()
  for layer in layers {
    if layer.sections.get(:every_mode) is some(common) { layered = overlay(take layered, common) }
    if layer.sections.get(own_section) is some(own) { layered = overlay(take layered, own) }
  }

  layered
}

// Lays personal rules over shared ones.
fn overlay(take shared_rules: Rules, personal_rules: Rules) -> Rules {
  claim every keys: Keys {
    result.get(keys) == (personal_rules.get(keys) else (old shared_rules).get(keys))
  }

  for keys, rule in personal_rules { shared_rules[keys] = rule }
  shared_rules
}

fn starting_mode(layers: [Layer]) -> Text {
  // The last file with a `start` decides.
  claim every at, layer in layers {
    if layer.start is some(chosen) and layers[at + 1..].all(later => later.start is none) {
      result == chosen.name
    }
  }

  // If there's none, the first heading does.
  claim if layers.all(layer => layer.start is none) {
    every at, layer in layers {
      if layer.headings.size > 0 and layers[..at].all(earlier => earlier.headings.is_empty()) {
        result == layer.headings[0].name
      }
    }
  }

  claim if layers.all(layer => layer.start is none and layer.headings.is_empty()) {
    result == unnamed
  }

  claim if layers.any(layer => layer.headings.size > 0) {
    has_heading(layers, result) or is_winning_start(layers, result)
  }

  if winning_start(layers) is some(name) { return name }
  for layer in layers {
    if layer.headings.first() is some(heading) { return heading.name }
  }

  unnamed
}

fn winning_start(layers: [Layer]) -> Text? {
  claim every name: Text { (result == name) == is_winning_start(layers, name) }
  claim (result is none) == layers.all(layer => layer.start is none)

  for layer in reverse layers {
    if layer.start is some(chosen) { return chosen.name }
  }

  none
}

fn erase_key(layers: [Layer]) -> EraseKey? {
  // The last file with an `erase` decides.
  claim every at, layer in layers {
    if layer.erase is not none and layers[at + 1..].all(later => later.erase is none) {
      result == layer.erase
    }
  }

  claim if layers.all(layer => layer.erase is none) { result is none }

  for layer in reverse layers {
    if layer.erase is some(chosen) { return chosen }
  }

  none
}

fn headed_modes(layers: [Layer]) -> Set<Text> {
  claim every name: Text { result.has(name) == has_heading(layers, name) }

  var headed = Set<Text>()
  for layer in layers {
    for heading in layer.headings { headed.add(heading.name) }
  }

  headed
}

spec fn has_heading(layers: [Layer], name: Text) -> Bool {
  any layer in layers {
    any heading in layer.headings { heading.name == name }
  }
}

spec fn is_switched_to(layers: [Layer], name: Text) -> Bool {
  any layer in layers {
    any switch in layer.switches { switch.name == name }
  }
}

spec fn is_winning_start(layers: [Layer], name: Text) -> Bool {
  any at, layer in layers {
    layer.start?.name == name and layers[at + 1..].all(later => later.start is none)
  }
}

spec fn is_only_mode(layers: [Layer], name: Text) -> Bool {
  every other: Text { has_heading(layers, other) == (other == name) }
}

// Whether each `switch` and `start` in this file names a heading, and each of its modes is
// plainly meant.
spec fn are_names_right(layer: Layer, layers: [Layer]) -> Bool {
  (every switch in layer.switches { has_heading(layers, switch.name) })
    and (if layer.start is some(chosen) { has_heading(layers, chosen.name) })
    and every heading in layer.headings { is_meant(layers, heading.name) }
}

// Coming first isn't enough, since the first heading may be the one that's misspelled.
spec fn is_meant(layers: [Layer], name: Text) -> Bool {
  is_switched_to(layers, name) or is_winning_start(layers, name) or is_only_mode(layers, name)
}

fn meant_modes(layers: [Layer]) -> Set<Text> {
  claim every name: Text { result.has(name) == is_meant(layers, name) }

  var meant = Set<Text>()
  if only_mode(layers) is some(name) { meant.add(name) }
  if winning_start(layers) is some(name) { meant.add(name) }
  for layer in layers {
    for switch in layer.switches { meant.add(switch.name) }
  }

  meant
}

fn only_mode(layers: [Layer]) -> Text? {
  claim every name: Text { (result == name) == is_only_mode(layers, name) }

  [only] = headed_modes(layers).keys() else return none
  only
}

spec fn are_without(written: Rules, key: Char) -> Bool {
  every keys, rule in written { not keys.has(key) and not rule.kept.has(key) }
}

spec fn is_without(layer: Layer, key: Char) -> Bool {
  every _, written in layer.sections { are_without(written, key) }
}

// Whether this file's names are right, and none of its rules matches or keeps the erase key.
spec fn fits_in(layer: Layer, layers: [Layer]) -> Bool {
  are_names_right(layer, layers)
    and if erase_key(layers) is some(erase) { is_without(layer, erase.key) }
}

proof fn several_modes_are_named(layers: [Layer], names: [Text]) {
  require names.size > 1 and names[0] != names[1]
  require every number in 1..names.size { has_heading(layers, names[number]) }
  require has_heading(layers, names[0]) or is_winning_start(layers, names[0])
  claim if layers.all(layer => fits_in(layer, layers)) {
    every name in names {
      is_switched_to(layers, name) or is_winning_start(layers, name)
    }
  }
}

// No file's own mistake is lost, and there are more just if some file doesn't fit in with the rest.
spec fn are_the_mistakes(mistakes: [Mistake], layers: [Layer]) -> Bool {
  own = layers.flat_map(layer => layer.mistakes)
  has_own = every layer in layers {
    every mistake in layer.mistakes { mistakes.has(mistake) }
  }

  if layers.all(layer => fits_in(layer, layers)) {
    has_own and mistakes == own
  } else {
    has_own and mistakes.size > own.size
  }
}

// Each file's own mistakes, along with those that depend on the other files, in order of their
// lines.
fn all_mistakes(layers: [Layer]) -> List<Mistake> {
  claim are_the_mistakes(result, layers)

  headed = headed_modes(layers)
  starting = starting_mode(layers)
  erase = erase_key(layers)
  var accounted_for = meant_modes(layers), mistakes = List<Mistake>()
  for at, layer in layers {
    invariant every done in layers[..at] {
      every mistake in done.mistakes { mistakes.has(mistake) }
    }

    invariant if layers[..at].all(done => fits_in(done, layers)) {
      mistakes == layers[..at].flat_map(done => done.mistakes)
        and every name: Text { accounted_for.has(name) == is_meant(layers, name) }
    } else {
      mistakes.size > layers[..at].flat_map(done => done.mistakes).size
    }

    misnamed =
      lacking_headings(layer, headed) + never_named(layer.headings, starting, edit accounted_for)
    mistakes.extend(merged(layer.mistakes, one_to_a_line(misnamed, erase_clashes(layer, erase))))
  }

  mistakes
}

fn lacking_headings(layer: Layer, headed: Set<Text>) -> List<Mistake> {
  claim result.is_empty()
    == (layer.switches.all(switch => headed.has(switch.name))
      and if layer.start is some(chosen) { headed.has(chosen.name) })

  var lacking = layer.switches.filter(switch => not headed.has(switch.name))
  if layer.start is some(chosen) and not headed.has(chosen.name) { lacking.push(chosen) }
  lacking.map(mention => Mistake {
    place: mention.place,
    message: "no file has the heading `mode {mention.name}`",
  })
}

// A mode is accounted for if it's plainly meant, or it has been reported at an earlier heading.
fn never_named(headings: [Mention], starting: Str, edit accounted_for: Set<Text>) -> List<Mistake> {
  claim result.is_empty() == headings.all(heading => (old accounted_for).has(heading.name))
  claim if result.is_empty() { identical(accounted_for, old accounted_for) }

  var mistakes = List<Mistake>()
  for heading in headings {
    if accounted_for.has(heading.name) { continue }
    accounted_for.add(heading.name)
    reason = if heading.name == starting {
      "no `start` names it (check its spelling, or add `start {starting}`)"
    } else {
      "typing doesn't start in it"
    }

    message = "no rule switches to the mode {heading.name}, and {reason}"
    mistakes.push(Mistake { place: heading.place, message })
  }

  mistakes
}

// Every rule that was written counts, even if it's replaced.
fn erase_clashes(layer: Layer, erase: EraseKey?) -> List<Mistake> {
  claim result.is_empty() == if erase is some(chosen) { is_without(layer, chosen.key) }

  chosen = erase else return []
  var mistakes = List<Mistake>()
  for _, written in layer.sections { mistakes.append(clashes_in(written, chosen)) }
  mistakes
}

fn clashes_in(written: Rules, erase: EraseKey) -> List<Mistake> {
  claim result.is_empty() == are_without(written, erase.key)

  message =
    "{words.spell([erase.key])} is the erase key ({erase.place}), so no rule can match or keep it"
  var mistakes = List<Mistake>()
  for keys, rule in written {
    if keys.has(erase.key) or rule.kept.has(erase.key) {
      mistakes.push(Mistake { place: rule.place, message })
    }
  }

  mistakes
}

// Adds those of `more` whose lines have no mistake yet.
fn one_to_a_line(mistakes: [Mistake], more: [Mistake]) -> List<Mistake> {
  claim result.is_empty() == (mistakes.is_empty() and more.is_empty())

  lines = Set.of(mistakes.map(mistake => mistake.place.line))
  mistakes + more.filter(mistake => not lines.has(mistake.place.line))
}

// `mistakes` are already in order.
fn merged(mistakes: [Mistake], more: [Mistake]) -> List<Mistake> {
  claim result.size == mistakes.size + more.size and every each in mistakes { result.has(each) }
  claim if more.is_empty() { result == mistakes }

  if more.is_empty() { mistakes } else { (mistakes + more).sorted_by(each => each.place.line) }
}
