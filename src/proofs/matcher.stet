// Why a run of the trie does what its rules mean.
part of matcher

// Whether the nodes form a trie: each has keys of its own, and its children lead to all the others
// that begin with those.
spec fn is_linked(nodes: [Node]) -> Bool {
  nodes.size > root
    and nodes[root].keys.is_empty()
    and links_are_right(nodes)
    and has_every_link(nodes)
    and every i, a in nodes {
      every j, b in nodes { i == j or a.keys != b.keys }
    }
}

spec fn links_are_right(nodes: [Node]) -> Bool {
  every node in nodes {
    every key, child in node.children {
      child < nodes.size and nodes[child].keys == node.keys + [key]
    }
  }
}

spec fn has_every_link(nodes: [Node]) -> Bool {
  every above in nodes {
    every below in nodes {
      if above.keys.size < below.keys.size and above.keys.is_prefix_of(below.keys) {
        above.children.has(below.keys[above.keys.size])
      }
    }
  }
}

// Whether the old nodes have the keys and rules that they had, and any new ones have no rule.
spec fn adds_no_rule(before: [Node], after: [Node]) -> Bool {
  before.size <= after.size
    and (every at, node in before { after[at].keys == node.keys and after[at].rule == node.rule })
    and every at in before.size..after.size { after[at].rule is none }
}

proof fn stays_linked(before: [Node], after: [Node], parent: Int, key: Char) {
  require is_linked(before), 0 <= parent < before.size, not before[parent].children.has(key)
  require after.size == before.size + 1
  require every at, node in before { after[at].keys == node.keys }
  require every at, node in before { at == parent or after[at].children == node.children }
  require after[parent].children.get(key) == before.size
  require every other: Char {
    other == key or after[parent].children.get(other) == before[parent].children.get(other)
  }

  require after[before.size].keys == before[parent].keys + [key],
    after[before.size].children.is_empty()
  claim is_linked(after)

  added = before[parent].keys + [key]
  prove every node in before { not added.is_prefix_of(node.keys) }

  prove links_are_right(after)
  prove has_every_link(after)
}

// Whether `found` is the node of the longest rule at the front of `keys`, or none if there's none.
spec fn Trie.is_longest(self, found: Size?, keys: [Char]) -> Bool {
  size = meaning.longest(@rules, keys)
  node = found else return size == 0
  size > 0 and node < @nodes.size and @nodes[node].keys == keys[..size]
}

proof fn nothing_further(trie: Trie, node: Int, longest: Size?, key: Char, keys: [Char]) {
  require 0 <= node < trie.nodes.size, not trie.nodes[node].children.has(key)
  require (trie.nodes[node].keys + [key]).is_prefix_of(keys)
  require trie.is_longest(longest, trie.nodes[node].keys)
  claim trie.is_longest(longest, keys)

  earlier = keys[..keys.size - 1]
  if earlier.size > trie.nodes[node].keys.size {
    nothing_further(trie, node, longest, key, earlier)
  }
}
