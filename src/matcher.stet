// Applies the rules directly to some keys, and notices if that would never end. The compiler fills
// in its table from these runs.
import ./meaning { Steps, ends, ends_within, is_decided, left_over }
import ./rules { Rule, Rules }
import ./states { Chars }

part proofs/matcher, proofs/loops

const root = 0

// There's a node of the trie for each sequence of keys that some rule begins with.
pub data Node { keys: List<Char>, rule: Rule? = none, children: Map<Char, Size> = Map() }

// Whether typing can stop here to wait for another key. At any other node, its rule applies at
// once.
pub fn Node.can_wait(self) -> Bool { @keys.is_empty() or not @children.is_empty() }

// The nodes are sorted by their keys, so the order of the rules makes no difference.
pub type Trie { pub readonly nodes: List<Node>, pub readonly rules: ProofOnly<Rules> }
  claim is_linked(@nodes)
  claim every node in @nodes { node.rule == @rules.get(node.keys) }
  claim every keys, _ in @rules {
    any node in @nodes { node.keys == keys }
  }

pub fn Trie.new(rules: Rules) -> Trie {
  claim identical(result.rules, rules)

  var nodes: List<Node> = [Node { keys: [] }]
  sorted_keys = rules.keys().sorted()
  for at, keys in sorted_keys {
    invariant is_linked(nodes)
    invariant every node in nodes { node.rule is none or node.rule == rules.get(node.keys) }
    invariant every done in sorted_keys[..at] {
      any node in nodes { node.keys == done and node.rule is not none }
    }

    last = add_path(edit nodes, keys)
    nodes[last].rule = rules[keys]
  }

  Trie { nodes, rules: proof_only(rules) }
}

// Adds any nodes that are missing on the way to these keys, and returns the node for all of them.
fn add_path(edit nodes: List<Node>, keys: [Char]) -> Size {
  proved require is_linked(nodes)
  claim is_linked(nodes) and adds_no_rule(old nodes, nodes)
  claim result < nodes.size and nodes[result].keys == keys

  var node: Size = root
  for at, key in keys {
    invariant is_linked(nodes) and adds_no_rule(old nodes, nodes)
    invariant node < nodes.size and nodes[node].keys == keys[..at]

    spec before = nodes
    spec parent = node
    fresh = nodes.size
    node = nodes[node].children.get_or_insert(key, fresh)
    if node == fresh {
      nodes.push(Node { keys: keys[..=at] })
      proof stays_linked(before, nodes, parent, key)
    }
  }

  node
}

// A moment at which a run had read all its keys, and would have waited at `node` if more could
// come. By then, it had made the first `text_size` characters of its text.
pub data Pause { text_size: Size, node: Size }

// There's always a last pause, at the root, with all of the text.
pub data Run { text: List<Char>, pauses: List<Pause> }

// Typing the keys in `typed` and then ending the input would apply the rules in `cycle` forever.
pub data Endless { typed: List<Char>, cycle: List<(List<Char>, Rule)> }

// Types the keys, and then ends the input.
pub fn Trie.run(self, keys: [Char]) -> Run {
  claim succeeds == ends(@rules, keys)
  claim if fails endless { endless.typed == keys }

  var run = Run { text: [], pauses: [] }, watch = LoopWatch {}
  var unread = keys.reversed()  // A stack, with the next key last.
  loop {
    invariant ends(@rules, keys) == ends(@rules, unread.reversed())

    // This is why a search that repeats an open one means a loop.
    invariant every earlier in watch.open { @has_led(earlier, unread.reversed()) }

    spec input = unread.reversed()
    proof meaning.ends_as_the_rest_does(@rules, input)
    search = @search(unread)
    if search.stop.next_key is none and @nodes[search.stop.node].can_wait() {
      run.pauses.push(Pause { text_size: run.text.size, node: search.stop.node })
    }

    first_key = unread.last() else return run
    spec before = watch.open
    if watch.note(search) is some(cycle) {
      proof repeat_never_ends(self, before, search, input)
      fail Endless { typed: keys, cycle: cycle.map(node => (@nodes[node].keys, @rule_at(node))) }
    }

    proof all_lead_on(self, before, watch.open, search, input)
    if search.longest is some(matched) {
      rule = @rule_at(matched)
      run.text.extend(rule.text)
      unread.truncate(unread.size - @nodes[matched].keys.size)
      unread.extend(rule.kept.reversed())
    } else {
      run.text.push(first_key)
      unread.truncate(unread.size - 1)
    }

    prove unread.reversed() == left_over(@rules, input)
  }
}

fn Trie.rule_at(self, node: Size) -> read Rule {
  @nodes[node].rule else panic("only a node that has a rule is a match")
}

// All that a search saw: the node that it reached, and the key that led no further, if any was
// left.
data Stop { node: Size, next_key: Char? }

data Search {
  stop: Stop,
  longest: Size?,  // The node of the longest rule that matches.
  unseen: Int,     // How much of the input it didn't look at. The end of the input counts as one.
}

fn Trie.search(self, unread: [Char]) -> Search {
  claim @is_longest(result.longest, unread.reversed()) and @saw(result, unread.reversed())

  spec input = unread.reversed()
  var node: Size = root, longest: Size? = none
  for at, key in reverse unread {
    invariant node < @nodes.size and @nodes[node].keys == input[..unread.size - at]
    invariant @is_longest(longest, @nodes[node].keys)  // It's the longest match so far.

    node = @nodes[node].children.get(key) else {
      proof nothing_further(self, node, longest, key, input)
      proof decided_outside(self, node, key)
      return Search { stop: Stop { node, next_key: key }, longest, unseen: at + 1 }
    }

    if @nodes[node].rule is not none { longest = node }
  }

  Search { stop: Stop { node, next_key: none }, longest, unseen: 0 }
}

// Tells exactly whether a run is endless, even one whose unread keys grow and so never repeat.
//
// If a search sees just what an earlier one saw, and none between them looked at the input that the
// earlier one left unseen, then all that happened between them will happen again, forever. And
// every endless run comes to such a pair: `unseen` can't fall forever, and there are only so many
// stops.
type LoopWatch {
  matches: List<Size> = [],  // The node of each rule that has been applied.
  open: List<Search> = [],  // The searches whose unseen input is still unseen, oldest first.
  open_since: Map<Stop, Size> = Map(),  // Where each of those is in `matches`.
}
  claim every j in 0..@open.size {
    every i in 0..j { @open[i].unseen <= @open[j].unseen }
  }
  claim every stop, _ in @open_since {
    any search in @open { search.stop == stop }
  }

// Records a search. If the run is endless, returns the nodes of the rules that repeat. A search
// that finds no match has to be recorded too, since it may have looked further ahead than the
// others.
fn LoopWatch.note(edit self, search: Search) -> List<Size>? {
  claim if result is none { is_kept(old @open, @open, search) } else { repeats(old @open, search) }

  while @open.last() is some(earlier) and earlier.unseen > search.unseen {
    invariant @open.is_prefix_of(old @open)

    _ = @open_since.swap_remove(earlier.stop)
    _ = @open.pop()
  }

  if @open_since.get(search.stop) is some(since) { return Set.of(@matches[since..]).keys() }
  @open_since[search.stop] = @matches.size
  @open.push(search)
  if search.longest is some(matched) { @matches.push(matched) }
  none
}
