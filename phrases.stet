// Looks for many phrases in many texts, in time that's in proportion to their total length, however
// the phrases overlap. It's the Aho-Corasick search, with words for letters.

// Returns, for each phrase, the position of the first text that has its words one after another. A
// phrase with no words is never found.
pub fn first_sightings(phrases: [List<Str>], texts: [List<Str>]) -> List<Size?> {
  claim result.size == phrases.size
  claim every index, phrase in phrases { is_first(result[index], texts, phrase) }
  claim terminates

  (trie, ends) = build(phrases)
  var sightings: List<Size?> = List.filled(trie.fallbacks.size, none)
  for at, text in texts {
    invariant every node, path in trie.paths { is_first(sightings[node], texts[..at], path) }

    trie.scan(text, at, edit sightings)
  }

  ends.map(end => sightings[end])
}

// Stands for the first few words of some phrase, which are its path.
type Node = Size

// Its path has no words.
const root: Node = 0

type Trie {
  children: Map<(Node, Str), Node>,
  // For each node, the one with the longest path that its own ends with. The root's is the root.
  fallbacks: List<Node>,
  paths: ProofOnly<List<List<Str>>>,
  parents: ProofOnly<List<Node>>,
}
  claim @paths.size == @fallbacks.size and @paths.size > 0 and @paths[root].is_empty()
  claim @paths.all_distinct(path => path)
  claim are_children(@paths, @parents, @children)
  claim are_fallbacks(@paths, @fallbacks)

// Returns a trie of the phrases, and the node at which each one ends. It adds a word of each phrase
// in turn, so that all the shorter paths are there when a node needs its fallback.
fn build(phrases: [List<Str>]) -> (Trie, List<Node>) {
  claim result.1.size == phrases.size
  claim every index, end in result.1 { result.0.paths.get(end) == phrases[index] }

  var trie = Trie {
    children: Map(),
    fallbacks: [root],
    paths: proof_only([[]]),
    parents: proof_only([root]),
  }

  var ends = List.filled(phrases.size, root)
  var unfinished = List.filled_by(phrases.size, index => Size(index))
  for depth in 0..(phrases.map(phrase => phrase.size).max() else 0) {
    invariant ends.size == phrases.size and unfinished.all_distinct(index => index)
    invariant every index in unfinished { index < phrases.size }
    invariant every index, phrase in phrases { phrase.size <= depth or unfinished.has(index) }
    invariant every index, end in ends { trie.has_start(end, phrases[index], depth) }

    // No path is long enough to end with one that's still to come, so no fallback has to change.
    invariant every path in trie.paths { path.size <= depth }

    unfinished.retain(index => phrases[index].size > depth)
    for at, index in unfinished {
      invariant every path in trie.paths { path.size <= depth + 1 }
      invariant every each, end in ends {
        trie.has_start(
          end,
          phrases[each],
          if unfinished[..at].has(each) { depth + 1 } else { depth },
        )
      }

      ends[index] = trie.extend(ends[index], phrases[index][depth])
    }
  }

  (trie, ends)
}

// Returns the node's child for this word, which it adds if there's none.
fn Trie.extend(edit self, node: Node, word: Str) -> Node {
  from word

  proved require node < @paths.size
  proved require every path in @paths { path.size <= @paths[node].size + 1 }

  spec longer = (old @paths)[node] + [word]
  claim result < @paths.size and @paths[result] == longer
  claim @paths == old @paths or @paths == old @paths + [longer]

  if @children.get((node, word)) is some(child) { return child }
  fallback = @step(node, word)
  child = @fallbacks.size
  proof path_is_new(self, node, word)
  @children[(node, word)] = child
  @fallbacks.push(fallback)
  @paths = proof_only(@paths + [longer])
  @parents = proof_only(@parents + [node])
  child
}

// Returns the node with the longest path that has just been read, once this word is read too.
fn Trie.step(self, from: Node, word: Str) -> Node {
  proved require from < @paths.size
  claim result < @paths.size and end_alike(@paths, @paths[result], @paths[from] + [word])

  var node = from
  loop {
    invariant end_alike(@paths, @paths[node] + [word], @paths[from] + [word])
    decreases node

    if @children.get((node, word)) is some(child) { return child }
    proof nothing_is_skipped(self, node, word)
    if node == root { return root }
    node = @fallbacks[node]
  }
}

// Notes the text's position for each path that it has, unless an earlier text had it.
fn Trie.scan(self, text: [Str], position: Size, edit sightings: List<Size?>) {
  proved require @are_closed(sightings)
  claim @are_closed(sightings)
  claim every node, path in @paths {
    sightings[node] == noted((old sightings)[node], has_phrase(text, path), position)
  }

  var node = root
  for at, word in text {
    // The node stands in for all the words so far, since it ends with the same paths.
    invariant node < @paths.size and end_alike(@paths, @paths[node], text[..at])
    invariant every each, path in @paths {
      sightings[each] == noted((old sightings)[each], ends_by(text, at, path), position)
    }

    proof still_end_alike(self, @paths[node], text[..at], word)
    prove text[..at] + [word] == text[..at + 1]
    node = @step(node, word)
    @sight(node, position, edit sightings)
  }
}

// Notes the position for the node, and for every path that its own ends with. It can stop at a node
// that has been seen, since so have that one's fallbacks.
fn Trie.sight(self, from: Node, position: Size, edit sightings: List<Size?>) {
  proved require from < @paths.size and @are_closed(sightings)
  claim @are_closed(sightings)
  claim every node, path in @paths {
    sightings[node]
      == noted((old sightings)[node], node != root and ends_with(@paths[from], path), position)
  }

  var node = from
  while node != root and sightings[node] is none {
    invariant node < @paths.size and sightings.size == @paths.size
    invariant every path in @paths {
      if ends_with(@paths[node], path) { ends_with(@paths[from], path) }
    }

    invariant every each, path in @paths {
      is_passed = ends_with(@paths[from], path) and not ends_with(@paths[node], path)
      sightings[each] == noted((old sightings)[each], is_passed, position)
    }

    decreases node

    sightings[node] = position
    node = @fallbacks[node]
  }
}

// The claims are written in terms of these definitions.

// Whether the phrase has words, and they come one after another in the text.
pub spec fn has_phrase(text: [Str], phrase: [Str]) -> Bool {
  opaque

  ends_by(text, text.size, phrase)
}

// Whether the sighting is the position of the first text that has the phrase, if there is one.
pub spec fn is_first(sighting: Size?, texts: [List<Str>], phrase: [Str]) -> Bool {
  if sighting is some(first) {
    first < texts.size
      and has_phrase(texts[first], phrase)
      and every earlier in 0..first { not has_phrase(texts[earlier], phrase) }
  } else {
    every text in texts { not has_phrase(text, phrase) }
  }
}

// Whether the phrase is in the text's first `count` words.
spec fn ends_by(text: [Str], count: Int, phrase: [Str]) -> Bool {
  phrase.size > 0 and any last in 0..min(count, text.size) { ends_with(text[..last + 1], phrase) }
}

spec fn ends_with(words: [Str], ending: [Str]) -> Bool {
  opaque

  claim if result { ending.size <= words.size }
  claim if ending.is_empty() or ending == words { result }
  claim if result and ending.size == words.size { ending == words }

  ending.size <= words.size and words[words.size - ending.size..] == ending
}

// Whether the two lists of words end with just the same paths.
spec fn end_alike(paths: [List<Str>], one: [Str], other: [Str]) -> Bool {
  every path in paths { ends_with(one, path) == ends_with(other, path) }
}

spec fn noted(earlier: Size?, is_seen: Bool, position: Size) -> Size? {
  if earlier is none and is_seen { position } else { earlier }
}

// Whether each path that has been seen ends only with others that have.
spec fn Trie.are_closed(self, sightings: [Size?]) -> Bool {
  sightings.size == @paths.size and every seen, path in @paths {
    every node in 1..@paths.size {
      if sightings[seen] is not none and ends_with(path, @paths[node]) {
        sightings[node] is not none
      }
    }
  }
}

// Whether the node's path is the phrase's first `count` words, or all of them if it has fewer.
spec fn Trie.has_start(self, node: Node, phrase: [Str], count: Int) -> Bool {
  node < @paths.size and count >= 0 and @paths[node] == phrase[..min(count, phrase.size)]
}

// Whether each node but the root is a child, whose path is its parent's and one more word.
spec fn are_children(
  paths: [List<Str>],
  parents: [Node],
  children: Map<(Node, Str), Node>,
) -> Bool {
  parents.size == paths.size
    and (every key, child in children {
      key.0 < child < paths.size and paths[child] == paths[key.0] + [key.1]
    })
    and every node in 1..paths.size {
      paths[node].last() is some(word) and children.get((parents[node], word)) == node
    }
}

// Whether each node's fallback ends with all the other paths that the node's own does.
spec fn are_fallbacks(paths: [List<Str>], fallbacks: [Node]) -> Bool {
  fallbacks.size == paths.size and every node in 1..paths.size {
    fallbacks[node] < node and every other, path in paths {
      ends_with(paths[fallbacks[node]], path) == (other != node and ends_with(paths[node], path))
    }
  }
}

// A path is read when its parent's has been, and then its last word.
proof fn ends_as_parent(trie: Trie, words: [Str], word: Str) {
  claim every node in 1..trie.paths.size {
    trie.parents[node] < node
      and ends_with(words + [word], trie.paths[node])
        == (trie.children.get((trie.parents[node], word)) == node
          and ends_with(words, trie.paths[trie.parents[node]]))
  }
}

proof fn still_end_alike(trie: Trie, one: [Str], other: [Str], word: Str) {
  require end_alike(trie.paths, one, other)
  claim end_alike(trie.paths, one + [word], other + [word])
}

// No path is missed by leaving a node that has no child for the word.
proof fn nothing_is_skipped(trie: Trie, node: Node, word: Str) {
  require node < trie.paths.size, not trie.children.has((node, word))
  claim if node == root {
    end_alike(trie.paths, trie.paths[root], trie.paths[root] + [word])
  } else {
    end_alike(trie.paths, trie.paths[trie.fallbacks[node]] + [word], trie.paths[node] + [word])
  }

  ends_as_parent(trie, trie.paths[node], word)
}

proof fn path_is_new(trie: Trie, node: Node, word: Str) {
  require node < trie.paths.size, not trie.children.has((node, word))
  claim every path in trie.paths { path != trie.paths[node] + [word] }
}
