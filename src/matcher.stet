// Applies the rules directly to some keys, and notices if that would never end. The compiler fills
// in its table from these runs.
import ./meaning { Steps, ends, ends_within, is_decided, is_mode, left_over, next_mode, rules_in }
import ./modes { Modes }
import ./rules { Rule, Rules }
import ./states { Chars }

part proofs/matcher, proofs/loops

pub const root = 0

// There's a node of the trie for each sequence of keys that some rule begins with.
pub data Node { keys: List<Char>, rule: Rule? = none, children: Map<Char, Size> = Map() }

// Whether typing can stop here to wait for another key. At any other node, its rule applies at
// once.
pub fn Node.can_wait(self) -> Bool { @keys.is_empty() or not @children.is_empty() }

// The nodes are sorted by their keys, so the order of the rules makes no difference.
pub type Trie { pub readonly nodes: List<Node>, pub readonly rules: ProofOnly<Rules> }
  claim is_linked(@nodes)
  claim every node in @nodes { node.rule == @rules.get(node.keys) }
  claim every keys, _ in @rules {
    any node in @nodes { node.keys == keys }
  }

pub fn Trie.new(rules: Rules) -> Trie {
  claim identical(result.rules, rules)

  var nodes: List<Node> = [Node { keys: [] }]
  sorted_keys = rules.keys().sorted()
  for at, keys in sorted_keys {
    invariant is_linked(nodes)
    invariant every node in nodes { node.rule is none or node.rule == rules.get(node.keys) }
    invariant every done in sorted_keys[..at] {
      any node in nodes { node.keys == done and node.rule is not none }
    }

    last = add_path(edit nodes, keys)
    nodes[last].rule = rules[keys]
  }

  Trie { nodes, rules: proof_only(rules) }
}

// Adds any nodes that are missing on the way to these keys, and returns the node for all of them.
fn add_path(edit nodes: List<Node>, keys: [Char]) -> Size {
  proved require is_linked(nodes)
  claim is_linked(nodes) and adds_no_rule(old nodes, nodes)
  claim result < nodes.size and nodes[result].keys == keys

  var node: Size = root
  for at, key in keys {
    invariant is_linked(nodes) and adds_no_rule(old nodes, nodes)
    invariant node < nodes.size and nodes[node].keys == keys[..at]

    spec before = nodes
    spec parent = node
    fresh = nodes.size
    node = nodes[node].children.get_or_insert(key, fresh)
    if node == fresh {
      nodes.push(Node { keys: keys[..=at] })
      proof stays_linked(before, nodes, parent, key)
    }
  }

  node
}

// A trie for each mode.
pub type Matcher { pub readonly modes: read Modes, pub readonly tries: List<Trie> }
  claim @tries.size == @modes.names.size
  claim every mode, trie in @tries { identical(trie.rules, rules_in(@modes, mode)) }

pub fn Matcher.new(modes: Modes) -> Matcher {
  claim identical(result.modes, modes)

  Matcher { modes, tries: modes.rules.map(rules => Trie.new(rules)) }
}

// A node in the trie of some mode.
pub data Spot { mode: Size, node: Size }

pub fn Matcher.node_at(self, spot: Spot) -> read Node { @tries[spot.mode].nodes[spot.node] }

// A moment at which a run had read all its keys, and would have waited at `spot` if more could
// come. By then, it had made the first `text_size` characters of its text.
pub data Pause { text_size: Size, spot: Spot }

// There's always a last pause, at the root of `last_mode`, with all of the text.
pub data Run { text: List<Char>, pauses: List<Pause>, last_mode: Size }

// Typing the keys in `typed` in `mode`, and then ending the input, would apply the rules in `cycle`
// forever.
pub data Endless { mode: Size, typed: List<Char>, cycle: List<(List<Char>, Rule)> }

// Types the keys in `first_mode`, and then ends the input.
pub fn Matcher.run(self, first_mode: Size, keys: [Char]) -> Run {
  require first_mode < @tries.size
  claim succeeds == ends(@modes, first_mode, keys)
  claim if fails endless { endless.mode == first_mode and endless.typed == keys }

  var text = List<Char>(), pauses = List<Pause>(), mode = first_mode, watch = LoopWatch {}
  var unread = keys.reversed()  // A stack, with the next key last.
  loop {
    invariant ends(@modes, first_mode, keys) == ends(@modes, mode, unread.reversed())

    // This is why a search that repeats an open one means a loop.
    invariant every earlier in watch.open { @has_led(earlier, mode, unread.reversed()) }

    spec input = unread.reversed()
    spec input_mode = mode
    proof meaning.ends_as_the_rest_does(@modes, mode, input)
    search = @search(mode, unread)
    if search.stop.next_key is none and @node_at(search.stop.spot).can_wait() {
      pauses.push(Pause { text_size: text.size, spot: search.stop.spot })
    }

    first_key = unread.last() else return Run { text, pauses, last_mode: mode }
    spec before = watch.open
    if watch.note(search) is some(spots) {
      proof repeat_never_ends(self, before, search, mode, input)
      fail Endless {
        mode: first_mode,
        typed: keys,
        cycle: spots.map(spot => (@node_at(spot).keys, @rule_at(spot))),
      }
    }

    proof all_lead_on(self, before, watch.open, search, mode, input)
    if search.longest is some(matched) {
      spot = Spot { mode, node: matched }
      rule = @rule_at(spot)
      text.extend(rule.text)
      unread.truncate(unread.size - @node_at(spot).keys.size)
      unread.extend(rule.kept.reversed())
      mode = @modes.after(mode, rule)
    } else {
      text.push(first_key)
      unread.truncate(unread.size - 1)
    }

    // So each time around makes just the match that the rules mean.
    prove unread.reversed() == left_over(rules_in(@modes, input_mode), input)

    // And it follows that match's switch.
    prove mode == next_mode(@modes, input_mode, input)
  }
}

fn Matcher.rule_at(self, spot: Spot) -> read Rule {
  @node_at(spot).rule else panic("only a node that has a rule is a match")
}

// All that a search saw: the node that it reached, and the key that led no further, if any was
// left.
data Stop { spot: Spot, next_key: Char? }

data Search {
  stop: Stop,
  longest: Size?,  // The node of the longest rule that matches.
  unseen: Int,     // How much of the input it didn't look at. The end of the input counts as one.
}

fn Matcher.search(self, mode: Size, unread: [Char]) -> Search {
  require mode < @tries.size
  claim @tries[mode].is_longest(result.longest, unread.reversed())
  claim @saw(result, mode, unread.reversed())

  trie = @tries[mode]
  spec input = unread.reversed()
  var node: Size = root, longest: Size? = none
  for at, key in reverse unread {
    invariant node < trie.nodes.size and trie.nodes[node].keys == input[..unread.size - at]
    invariant trie.is_longest(longest, trie.nodes[node].keys)  // It's the longest match so far.

    node = trie.nodes[node].children.get(key) else {
      proof nothing_further(trie, node, longest, key, input)
      proof decided_outside(trie, node, key)
      return Search {
        stop: Stop { spot: Spot { mode, node }, next_key: key },
        longest,
        unseen: at + 1,
      }
    }

    if trie.nodes[node].rule is not none { longest = node }
  }

  Search { stop: Stop { spot: Spot { mode, node }, next_key: none }, longest, unseen: 0 }
}

// Tells exactly whether a run is endless, even one whose unread keys grow and so never repeat.
//
// If a search sees just what an earlier one saw, in the same mode, and none between them looked at
// the input that the earlier one left unseen, then all that happened between them will happen
// again, forever. And every endless run comes to such a pair: `unseen` can't fall forever, and
// there are only so many stops.
type LoopWatch {
  matches: List<Spot> = [],  // The node of each rule that has been applied.
  open: List<Search> = [],  // The searches whose unseen input is still unseen, oldest first.
  open_since: Map<Stop, Size> = Map(),  // Where each of those is in `matches`.
}
  claim every j in 0..@open.size {
    every i in 0..j { @open[i].unseen <= @open[j].unseen }
  }
  claim every stop, _ in @open_since {
    any search in @open { search.stop == stop }
  }

// Records a search. If the run is endless, returns the nodes of the rules that repeat. A search
// that finds no match has to be recorded too, since it may have looked further ahead than the
// others.
fn LoopWatch.note(edit self, search: Search) -> List<Spot>? {
  claim if result is none { is_kept(old @open, @open, search) } else { repeats(old @open, search) }

  while @open.last() is some(earlier) and earlier.unseen > search.unseen {
    invariant @open.is_prefix_of(old @open)

    _ = @open_since.swap_remove(earlier.stop)
    _ = @open.pop()
  }

  if @open_since.get(search.stop) is some(since) { return Set.of(@matches[since..]).keys() }
  @open_since[search.stop] = @matches.size
  @open.push(search)
  if search.longest is some(matched) { @matches.push(Spot { ..search.stop.spot, node: matched }) }
  none
}
