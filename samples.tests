// A small catalog that several modules' tests share.

import ./catalog { Catalog, Entry }
import ./contests { Mention }

pub fn entry(id: Str, aliases: List<Text>, popularity: Size, links: List<Text>) -> Entry {
  Entry { id, aliases, popularity, links }
}

// The planet and the element are rivals that share a link.
pub fn mercury_catalog() -> Catalog {
  Catalog.new([
    entry("planet", ["Mercury"], 50, ["planets", "alchemy"]),
    entry("element", ["Mercury", "Hg"], 40, ["metals", "alchemy"]),
    entry("singer", ["Mercury", "Freddie Mercury"], 90, ["band"]),
    entry("venus", ["Venus", "Morning Star"], 60, ["planets"]),
    entry("player", ["Venus"], 70, ["tennis"]),
    entry("copper", ["Copper"], 30, ["metals"]),
    entry("tin", ["Tin"], 20, ["metals"]),
    entry("band", ["Queen"], 80, []),
  ])
}

// Makes a mention of each text, and reads "Mercury=planet" as one that's pinned.
pub fn mentions(texts: List<Text>) -> List<Mention> {
  texts.map(written => {
    (text, pin) = written.cut('=')
    Mention { text, pin }
  })
}
