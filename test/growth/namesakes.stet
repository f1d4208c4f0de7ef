// Random documents for test/growth.sh. A seed chooses the shape of a document about one name, whose
// meanings can't support each other. Either its kinds or its meanings are in proportion to `size`.

import meanings { Catalog, Entry, Evidence, Mention }
import random

// Which of the expected kinds each entry lists.
type Listing = no_kinds | all_kinds | one_or_none

data Shape {
  kinds: Size,
  meanings: Size,
  listing: Listing,
  // This many links are shared by all the entries.
  common_links: Size,
  // This many of the meanings are also mentioned with a pin, and this many by a longer name.
  pins: Size,
  longer_names: Size,
  // Whether one more entry with those links is mentioned, by a name of its own.
  has_stranger: Bool,
  has_contexts: Bool,
  lead: Evidence?,
}

// Makes the same draws for every size.
fn draw_shape(edit rng: random.Rng, size: Size) -> Shape {
  few = 1 + rng.below(3)
  (kinds, count) = if rng.below(2) == 0 { (size / 25, 50) } else { (few, size) }
  Shape {
    kinds,
    meanings: count,
    listing: Listing.all[rng.below(3)],
    common_links: if kinds == few { 1 + rng.below(2) } else { rng.below(3) },
    pins: rng.below(3),
    longer_names: rng.below(3),
    has_stranger: rng.below(2) == 0,
    has_contexts: rng.below(2) == 0,
    lead: if rng.below(2) == 0 { none } else { 0.5 },
  }
}

// Resolves the seed's document, and says whether every mention got an answer.
pub fn namesakes(seed: u32, size: Size) -> Bool {
  var rng = random.new(seed)
  shape = draw_shape(edit rng, size)
  kinds = List.filled_by(shape.kinds, at => "kind {at}")
  links = List.filled_by(shape.common_links, at => "common {at}")
  entries = List.filled_by(shape.meanings, at => Entry {
    id: "e{at}",
    aliases: ["John", "{at} John"],
    popularity: rng.below(10),
    links,
    kinds: match shape.listing {
      :no_kinds => []
      :all_kinds => kinds
      :one_or_none => if at % 2 == 0 { [] } else { [kinds[at % kinds.size]] }
    },
    cues: ["cue {at}"],
  })

  var mentions = List.filled_by(shape.kinds, at => Mention {
    text: "John",
    kind: kinds[at],
    context: if shape.has_contexts { "cue {at}" } else { none },
  })

  for at in 0..shape.pins { mentions.push(Mention { text: "John", pin: "e{at}" }) }
  for at in 0..shape.longer_names { mentions.push(Mention { text: "{at} John" }) }
  if shape.has_stranger { mentions.push(Mention { text: "Mary" }) }
  rng.shuffle(edit mentions)

  catalog = Catalog.new(entries + [Entry { id: "mary", aliases: ["Mary"], links }])
  resolutions = meanings.resolve(catalog, mentions, 0, shape.lead)
  resolutions.all(resolution => (resolution.id else resolution.rejected) is not none)
}
