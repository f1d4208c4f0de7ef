// What the modules' own tests share. Those in tests/, which see only the public calls, have
// tests/helpers.tests.

import ./catalog { Catalog, Entry, Evidence }
import ./contests { Mention }
import ./meanings { resolve }
import ./spelling { normalize }
import ./support { Graph }
import ./winners { find_winners }

pub fn entry(id: Str, aliases: List<Text>, popularity: Size, links: List<Text>) -> Entry {
  Entry { id, aliases, popularity, links }
}

// The planet and the element are rivals that share a link.
pub fn mercury_catalog() -> Catalog {
  Catalog.new([
    entry("planet", ["Mercury"], 50, ["planets", "alchemy"]),
    entry("element", ["Mercury", "Hg"], 40, ["metals", "alchemy"]),
    entry("singer", ["Mercury", "Freddie Mercury"], 90, ["band"]),
    entry("venus", ["Venus", "Morning Star"], 60, ["planets"]),
    entry("player", ["Venus"], 70, ["tennis"]),
    entry("copper", ["Copper"], 30, ["metals"]),
    entry("tin", ["Tin"], 20, ["metals"]),
    entry("band", ["Queen"], 80, []),
  ])
}

// Makes a mention of each text, and reads "Mercury=planet" as one that's pinned.
pub fn mentions(texts: List<Text>) -> List<Mention> {
  texts.map(written => {
    (text, pin) = written.cut('=')
    Mention { text, pin }
  })
}

// Returns the ids of the entries that carry the alias.
pub fn ids_for(catalog: Catalog, alias: Str) -> List<Text> {
  catalog.carriers(normalize(alias)).map(index => catalog.records[index].id)
}

// Resolves a mention of each text, and returns their ids, with "?" for an unknown.
pub fn ids(catalog: Catalog, texts: List<Text>, required: Evidence = 0.01) -> List<Text> {
  resolve(catalog, mentions(texts), required).map(resolution => resolution.id else "?")
}

pub fn graph_of(catalog: Catalog, written: [Mention]) -> Graph {
  from catalog

  find_winners(catalog, written).graph
}
