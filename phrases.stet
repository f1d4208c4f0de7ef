// Looks for many phrases in many texts, in time that's in proportion to their total length, however
// the phrases overlap. It's the Aho-Corasick search, with words for letters.

// Returns, for each phrase, the position of the first text that has its words one after another.
pub fn first_sightings(phrases: [List<Str>], texts: [List<Str>]) -> List<Size?> {
  (trie, ends) = build(phrases)
  var sightings: List<Size?> = List.filled(trie.fallbacks.size, none)
  for at, text in texts {
    var node = root
    trie.sight(node, at, edit sightings)
    for word in text {
      node = trie.step(node, word)
      trie.sight(node, at, edit sightings)
    }
  }

  ends.map(end => sightings[end])
}

// Stands for the first few words of some phrase, which are its path.
type Node = Size

// Its path has no words.
const root: Node = 0

type Trie {
  children: Map<(Node, Str), Node>,
  // For each node, the one with the longest path that its own ends with. The root's is the root.
  fallbacks: List<Node>,
}

// Returns a trie of the phrases, and the node at which each one ends. It adds a word of each phrase
// in turn, so that all the shorter paths are there when a node needs its fallback.
fn build(phrases: [List<Str>]) -> (Trie, List<Node>) {
  var trie = Trie { children: Map(), fallbacks: [root] }
  var ends = List.filled(phrases.size, root)
  var unfinished = List.filled_by(phrases.size, index => Size(index))
  var depth = 0
  while not unfinished.is_empty() {
    unfinished.retain(index => phrases[index].size > depth)
    for index in unfinished {
      ends[index] = trie.extend(ends[index], phrases[index][depth])
    }

    depth += 1
  }

  (trie, ends)
}

// Returns the node's child for this word, which it adds if there's none.
fn Trie.extend(edit self, node: Node, word: Str) -> Node {
  from word

  if @children.get((node, word)) is some(child) { return child }
  fallback = @step(node, word)
  child = @fallbacks.size
  @children[(node, word)] = child
  @fallbacks.push(fallback)
  child
}

// Returns the node with the longest path that has just been read, once this word is read too.
fn Trie.step(self, from: Node, word: Str) -> Node {
  var node = from
  loop {
    if @children.get((node, word)) is some(child) { return child }
    if node == root { return root }
    node = @fallbacks[node]
  }
}

// Notes that this text has the node's path, and so has every path that it ends with. Once a node
// has been seen, so have its fallbacks.
fn Trie.sight(self, from: Node, text: Size, edit sightings: List<Size?>) {
  var node = from
  while sightings[node] is none {
    sightings[node] = text
    node = @fallbacks[node]
  }
}
