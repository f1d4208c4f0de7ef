// Documents whose kinds, cues and contexts are in proportion to `size`, for test/growth.sh. Each
// function resolves one, and says whether the answers are right.

import meanings { Catalog, Entry, Mention }

// One name has many meanings, each with a context of its own.
pub fn many_contexts(size: Size) -> Bool {
  entries = List.filled_by(size, at => Entry { id: "e{at}", aliases: ["name"], cues: ["the {at}"] })
  mentions = List.filled_by(size, at => Mention { text: "name", context: "in the {at + 1} again" })
  meanings.resolve(Catalog.new(entries), mentions).all(resolution => resolution.id == "e1")
}

// One entry has many cues, which are all found, in the contexts of many repeats.
pub fn many_cues(size: Size) -> Bool {
  entry = Entry { id: "e", aliases: ["name"], cues: List.filled_by(size, at => "cue {at}") }
  mentions = entry.cues.map(context => Mention { text: "name", context })
  meanings.resolve(Catalog.new([entry]), mentions).all(resolution => resolution.cues.size == size)
}

// Many names each have a cue, and a context that has the next name's cue too.
pub fn many_names(size: Size) -> Bool {
  entries = List.filled_by(size, at => Entry { id: "e{at}", aliases: ["n{at}"], cues: ["c{at}"] })
  mentions = List.filled_by(size, at => Mention { text: "n{at}", context: "c{at} c{at + 1}" })
  meanings.resolve(Catalog.new(entries), mentions).all(resolution => resolution.evidence == 1)
}

// A long cue nearly matches at every word of a longer context.
pub fn long_cue(size: Size) -> Bool {
  start = "a ".repeat(size)
  entry = Entry { id: "e", aliases: ["name"], cues: ["{start}b", "{start}c"] }
  mention = Mention { text: "name", context: "{start}{start}b" }
  meanings.resolve(Catalog.new([entry]), [mention])[0].evidence == 1
}

// Each cue ends with all the shorter ones, so they all match at nearly every word of the context.
pub fn nested_cues(size: Size) -> Bool {
  cues = List.filled_by(size.isqrt(), at => "a ".repeat(at + 1))
  entry = Entry { id: "e", aliases: ["name"], cues }
  mention = Mention { text: "name", context: "a ".repeat(4 * size) }
  meanings.resolve(Catalog.new([entry]), [mention])[0].cues.size == cues.size
}

// One letter of a context has many combining marks, which aren't in Unicode's order.
pub fn many_marks(size: Size) -> Bool {
  entry = Entry { id: "e", aliases: ["name"], cues: ["cue"] }
  mention = Mention { text: "name", context: "a" + "\u{301}\u{323}".repeat(size) + " cue" }
  meanings.resolve(Catalog.new([entry]), [mention])[0].id == "e"
}

// One name has many meanings, each of a different kind, and is mentioned as each.
pub fn many_kinds(size: Size) -> Bool {
  entries = List.filled_by(size, at => Entry { id: "e{at}", aliases: ["name"], kinds: ["{at}"] })
  mentions = List.filled_by(size, at => Mention { text: "name", kind: "{at}" })
  resolutions = meanings.resolve(Catalog.new(entries), mentions, 0)
  every at, entry in entries { resolutions[at].id == entry.id }
}
