// Finds the mistakes that depend on several files: those in the modes' names, and rules that have
// the erase key. `rules.parse` has already found those that show in one file alone.
import ./modes {
  erase_key, has_heading, headed_modes, is_winning_start, starting_mode, winning_start,
}
import ./rules { EraseKey, Layer, Mention, Mistake, Rules }
import ./words

// Each file's own mistakes, along with those that depend on the other files, in order of their
// lines.
pub fn find(layers: [Layer]) -> List<Mistake> {
  claim are_the_mistakes(result, layers)

  headed = headed_modes(layers)
  starting = starting_mode(layers)
  erase = erase_key(layers)
  var unreported = never_named_modes(layers), mistakes = List<Mistake>()
  for at, layer in layers {
    invariant every done in layers[..at] {
      every mistake in done.mistakes { mistakes.has(mistake) }
    }

    invariant if layers[..at].all(done => fits_in(done, layers)) {
      mistakes == layers[..at].flat_map(done => done.mistakes)
        and every name: Text { unreported.has(name) == is_never_named(layers, name) }
    } else {
      mistakes.size > layers[..at].flat_map(done => done.mistakes).size
    }

    name_mistakes =
      lacking_headings(layer, headed) + never_named_headings(layer, starting, edit unreported)
    more = one_to_a_line(name_mistakes, erase_clashes(layer, erase))
    mistakes.extend(merged(layer.mistakes, more))
  }

  mistakes
}

fn lacking_headings(layer: Layer, headed: Set<Text>) -> List<Mistake> {
  claim result.is_empty()
    == (layer.switches.all(switch => headed.has(switch.name))
      and if layer.start is some(chosen) { headed.has(chosen.name) })

  var lacking = layer.switches.filter(switch => not headed.has(switch.name))
  if layer.start is some(chosen) and not headed.has(chosen.name) { lacking.push(chosen) }
  lacking.map(mention => Mistake {
    place: mention.place,
    message: "no file has the heading `mode {mention.name}`",
  })
}

fn never_named_modes(layers: [Layer]) -> Set<Text> {
  claim every name: Text { result.has(name) == is_never_named(layers, name) }

  headed = headed_modes(layers)
  if headed.keys() is [_] { return Set() }
  headed.difference(named_modes(layers))
}

fn named_modes(layers: [Layer]) -> Set<Text> {
  claim every name: Text { result.has(name) == is_named(layers, name) }

  var named = Set<Text>()
  if winning_start(layers) is some(name) { named.add(name) }
  for layer in layers {
    for switch in layer.switches { named.add(switch.name) }
  }

  named
}

// Reports each of the `unreported` modes at its first heading in this file, and crosses it off.
fn never_named_headings(layer: Layer, starting: Str, edit unreported: Set<Text>) -> List<Mistake> {
  claim result.is_empty() == layer.headings.all(heading => not (old unreported).has(heading.name))
  claim if result.is_empty() { identical(unreported, old unreported) }

  var mistakes = List<Mistake>()
  for heading in layer.headings {
    if not unreported.has(heading.name) { continue }
    _ = unreported.swap_remove(heading.name)
    reason = if heading.name == starting {
      "no `start` names it (check its spelling, or add `start {starting}`)"
    } else {
      "typing doesn't start in it"
    }

    message = "no rule switches to the mode {heading.name}, and {reason}"
    mistakes.push(Mistake { place: heading.place, message })
  }

  mistakes
}

// Every rule that was written counts, even if it's replaced.
fn erase_clashes(layer: Layer, erase: EraseKey?) -> List<Mistake> {
  claim result.is_empty() == if erase is some(chosen) { is_without(layer, chosen.key) }

  chosen = erase else return []
  var mistakes = List<Mistake>()
  for _, written in layer.sections { mistakes.append(clashes_in(written, chosen)) }
  mistakes
}

fn clashes_in(written: Rules, erase: EraseKey) -> List<Mistake> {
  claim result.is_empty() == are_without(written, erase.key)

  message =
    "{words.spell([erase.key])} is the erase key ({erase.place}), so no rule can match or keep it"
  var mistakes = List<Mistake>()
  for keys, rule in written {
    if keys.has(erase.key) or rule.kept.has(erase.key) {
      mistakes.push(Mistake { place: rule.place, message })
    }
  }

  mistakes
}

// Adds those of `more` whose lines have no mistake yet.
fn one_to_a_line(mistakes: [Mistake], more: [Mistake]) -> List<Mistake> {
  claim result.is_empty() == (mistakes.is_empty() and more.is_empty())

  lines = Set.of(mistakes.map(mistake => mistake.place.line))
  mistakes + more.filter(mistake => not lines.has(mistake.place.line))
}

// `mistakes` are already in order.
fn merged(mistakes: [Mistake], more: [Mistake]) -> List<Mistake> {
  claim result.size == mistakes.size + more.size and every each in mistakes { result.has(each) }
  claim if more.is_empty() { result == mistakes }

  if more.is_empty() { mistakes } else { (mistakes + more).sorted_by(each => each.place.line) }
}

// The rest are the terms that claims use, and what follows from those claims.

// No file's own mistake is lost, and there are more just if some file doesn't fit in with the rest.
spec fn are_the_mistakes(mistakes: [Mistake], layers: [Layer]) -> Bool {
  own = layers.flat_map(layer => layer.mistakes)
  has_own = every layer in layers {
    every mistake in layer.mistakes { mistakes.has(mistake) }
  }

  if layers.all(layer => fits_in(layer, layers)) {
    has_own and mistakes == own
  } else {
    has_own and mistakes.size > own.size
  }
}

// Whether this file's names are right, and none of its rules matches or keeps the erase key.
spec fn fits_in(layer: Layer, layers: [Layer]) -> Bool {
  are_names_right(layer, layers)
    and if erase_key(layers) is some(erase) { is_without(layer, erase.key) }
}

// Whether each `switch` and `start` in this file names a heading, and each of its modes is named if
// it has to be.
spec fn are_names_right(layer: Layer, layers: [Layer]) -> Bool {
  (every switch in layer.switches { has_heading(layers, switch.name) })
    and (if layer.start is some(chosen) { has_heading(layers, chosen.name) })
    and every heading in layer.headings { not is_never_named(layers, heading.name) }
}

// Whether this is one of several modes, and only its headings have its name. Coming first is no
// excuse, since the first heading may be the one that's misspelled.
spec fn is_never_named(layers: [Layer], name: Text) -> Bool {
  has_heading(layers, name) and not is_only_mode(layers, name) and not is_named(layers, name)
}

spec fn is_named(layers: [Layer], name: Text) -> Bool {
  is_switched_to(layers, name) or is_winning_start(layers, name)
}

spec fn is_switched_to(layers: [Layer], name: Text) -> Bool {
  any layer in layers {
    any switch in layer.switches { switch.name == name }
  }
}

spec fn is_only_mode(layers: [Layer], name: Text) -> Bool {
  every other: Text { has_heading(layers, other) == (other == name) }
}

spec fn is_without(layer: Layer, key: Char) -> Bool {
  every _, written in layer.sections { are_without(written, key) }
}

spec fn are_without(written: Rules, key: Char) -> Bool {
  every keys, rule in written { not keys.has(key) and not rule.kept.has(key) }
}

// Rules are never split off into a mode that only a heading names.
pub proof fn several_modes_are_named(layers: [Layer]) {
  claim if find(layers).is_empty() and modes.combine(layers).names.size > 1 {
    every name in modes.combine(layers).names { is_named(layers, name) }
  }
}
