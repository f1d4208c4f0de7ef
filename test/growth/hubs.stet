// Random documents for test/growth.sh. A seed chooses a few entries with many links, and how
// they're mentioned. Only the number of their mentions depends on `count`.

import meanings { Catalog, Entry, Evidence, Mention }
import random

const link_count = 4000

type Pins = no_pins | some_pins | all_pins

data Shape {
  hubs: Size,
  // Whether a hub's links come from other entries, or are its own topics.
  has_backlinks: Bool,
  // Whether the hubs have one link in common, and whether one entry that links to each is
  // mentioned.
  are_related: Bool,
  has_neighbor: Bool,
  // Whether each alias has another meaning too.
  has_rivals: Bool,
  // Whether a hub has as many cues as links, of which each context has one.
  has_cues: Bool,
  pins: Pins,
  lead: Evidence?,
}

fn draw_shape(edit rng: random.Rng) -> Shape {
  Shape {
    hubs: 1 + rng.below(2),
    has_backlinks: rng.below(2) == 0,
    are_related: rng.below(2) == 0,
    has_neighbor: rng.below(2) == 0,
    has_rivals: rng.below(2) == 0,
    has_cues: rng.below(4) == 0,
    pins: Pins.all[rng.below(3)],
    lead: if rng.below(2) == 0 { none } else { 0.5 },
  }
}

fn Shape.entries_of(self, id: Text, aliases: List<Text>) -> List<Entry> {
  others = List.filled_by(link_count, at => "{id} link {at}")
  hub = Entry {
    id,
    aliases,
    links: if @has_backlinks { [] } else { others },
    cues: if @has_cues { others } else { [] },
  }

  var entries: List<Entry> = [hub, Entry { id: "near {id}", aliases: ["near {id}"], links: [id] }]
  if @are_related { entries[0].links.push("hubs") }
  if @has_backlinks {
    entries += others.map(other => Entry { id: other, aliases: [], links: [id] })
  }

  if @has_rivals {
    entries += aliases.map(alias => Entry { id: "rival {alias}", aliases: [alias] })
  }

  entries
}

// Resolves the seed's document, and says whether each mention of a hub resolves to it.
pub fn hubs(seed: u32, count: Size) -> Bool {
  var rng = random.new(seed)
  shape = draw_shape(edit rng)
  var entries = List<Entry>(), mentions = List<Mention>()
  for hub in 0..shape.hubs {
    id = "hub {hub}"
    aliases = List.filled_by(count, at => "{id} name {at}")
    entries += shape.entries_of(id, aliases)
    if shape.has_neighbor { mentions.push(Mention { text: "near {id}" }) }
    for at, text in aliases {
      is_pinned = shape.pins == :all_pins or (shape.pins == :some_pins and at % 2 == 0)
      mentions.push(Mention {
        text,
        pin: if is_pinned { id } else { none },
        context: "{id} link {at}",
      })
    }
  }

  rng.shuffle(edit mentions)
  resolutions = meanings.resolve(Catalog.new(entries), mentions, required_lead: shape.lead)
  every at, mention in mentions {
    resolutions[at].id is some(id) and mention.text.starts_with(id)
  }
}
