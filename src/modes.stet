// Layers the rule files into one set of rules for each mode.
import ./meaning
import ./rules { EraseKey, Keys, Layer, Rule, Rules, Section }
import ./states { start, unnamed }

// The modes are numbered as in a table, so the starting one is first.
pub type Modes {
  pub readonly names: List<Text>,
  pub readonly rules: List<Rules>,
  pub readonly numbers: Map<Text, Size>,
  pub readonly erase: Char?,
}
  claim start < @names.size and @rules.size == @names.size
  claim every number, name in @names { @numbers.get(name) == number }
  claim every name, number in @numbers { number < @names.size and @names[number] == name }

// The mode that follows a match of this rule in `mode`.
pub fn Modes.after(self, mode: Size, rule: Rule) -> Size {
  claim result == meaning.mode_after(self, mode, rule)

  if rule.switch is some(name) {
    @numbers.get(name) else panic("a switch to a mode that has no heading is a mistake")
  } else {
    mode
  }
}

// Lays each file's rules over those of the files before it. The result can only be compiled if
// `mistakes.find` finds none in these files.
pub fn combine(layers: [Layer]) -> Modes {
  claim every number, name in result.names { is_layered(result.rules[number], layers, name) }
  claim result.erase == erase_key(layers)?.key

  // The modes are the starting one, and those that have a heading.
  claim result.names[start] == starting_mode(layers)
  claim every number in 1..result.names.size { has_heading(layers, result.names[number]) }
  claim every layer in layers {
    every heading in layer.headings { result.numbers.has(heading.name) }
  }

  // The other modes are sorted, so that the order of the headings makes no difference.
  var names: List<Text> = [starting_mode(layers)]
  var numbers = Map<Text, Size>()
  numbers[names[start]] = start
  for name in headed_modes(layers).keys().sorted() {
    invariant every number in 1..names.size { has_heading(layers, names[number]) }

    if numbers.has(name) { continue }
    numbers[name] = names.size
    names.push(name)
  }

  layered = names.map(name => rules_for(layers, name))
  Modes { names, rules: layered, numbers, erase: erase_key(layers)?.key }
}

fn rules_for(layers: [Layer], mode: Text) -> Rules {
  claim is_layered(result, layers, mode)

  own_section = Section.mode(mode)
  var layered: Rules = Map()
  for layer in layers {
    if layer.sections.get(:every_mode) is some(common) { layered = overlay(take layered, common) }
    if layer.sections.get(own_section) is some(own) { layered = overlay(take layered, own) }
  }

  layered
}

// Lays personal rules over shared ones.
fn overlay(take shared_rules: Rules, personal_rules: Rules) -> Rules {
  claim every keys: Keys {
    result.get(keys) == (personal_rules.get(keys) else (old shared_rules).get(keys))
  }

  for keys, rule in personal_rules { shared_rules[keys] = rule }
  shared_rules
}

pub fn starting_mode(layers: [Layer]) -> Text {
  // The last file with a `start` decides.
  claim every at, layer in layers {
    if layer.start is some(chosen) and layers[at + 1..].all(later => later.start is none) {
      result == chosen.name
    }
  }

  // If there's none, the first heading does.
  claim if layers.all(layer => layer.start is none) {
    every at, layer in layers {
      if layer.headings.size > 0 and layers[..at].all(earlier => earlier.headings.is_empty()) {
        result == layer.headings[0].name
      }
    }
  }

  claim if layers.all(layer => layer.start is none and layer.headings.is_empty()) {
    result == unnamed
  }

  claim if layers.any(layer => layer.headings.size > 0) {
    has_heading(layers, result) or is_winning_start(layers, result)
  }

  if winning_start(layers) is some(name) { return name }
  for layer in layers {
    if layer.headings.first() is some(heading) { return heading.name }
  }

  unnamed
}

pub fn winning_start(layers: [Layer]) -> Text? {
  claim every name: Text { (result == name) == is_winning_start(layers, name) }
  claim (result is none) == layers.all(layer => layer.start is none)

  for layer in reverse layers {
    if layer.start is some(chosen) { return chosen.name }
  }

  none
}

pub fn erase_key(layers: [Layer]) -> EraseKey? {
  // The last file with an `erase` decides.
  claim every at, layer in layers {
    if layer.erase is not none and layers[at + 1..].all(later => later.erase is none) {
      result == layer.erase
    }
  }

  claim if layers.all(layer => layer.erase is none) { result is none }

  for layer in reverse layers {
    if layer.erase is some(chosen) { return chosen }
  }

  none
}

pub fn headed_modes(layers: [Layer]) -> Set<Text> {
  claim every name: Text { result.has(name) == has_heading(layers, name) }

  var headed = Set<Text>()
  for layer in layers {
    for heading in layer.headings { headed.add(heading.name) }
  }

  headed
}

// The rest are the terms that claims use.

spec fn is_layered(layered: Rules, layers: [Layer], mode: Text) -> Bool {
  // The last file that has a rule for some keys decides them.
  is_last_used = every keys: Keys {
    every at, layer in layers {
      is_replaced = layers[at + 1..].any(later => rule_in(later, mode, keys) is not none)
      if rule_in(layer, mode, keys) is not none and not is_replaced {
        layered.get(keys) == rule_in(layer, mode, keys)
      }
    }
  }

  // No keys lose their rule, and none gain one from nowhere, or from another mode.
  is_last_used and every keys: Keys {
    layered.has(keys) == layers.any(layer => rule_in(layer, mode, keys) is not none)
  }
}

// Within one file, a mode's own rule comes before the one for every mode.
spec fn rule_in(layer: Layer, mode: Text, keys: Keys) -> Rule? {
  layer.sections.get(:mode(mode))?.get(keys) else layer.sections.get(:every_mode)?.get(keys)
}

pub spec fn has_heading(layers: [Layer], name: Text) -> Bool {
  any layer in layers {
    any heading in layer.headings { heading.name == name }
  }
}

pub spec fn is_winning_start(layers: [Layer], name: Text) -> Bool {
  any at, layer in layers {
    layer.start?.name == name and layers[at + 1..].all(later => later.start is none)
  }
}
