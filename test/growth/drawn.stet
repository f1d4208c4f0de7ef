// Random documents for test/growth.sh. A seed chooses a document's shape, and then its entries,
// aliases, links, mentions and related pairs are all in proportion to `size`.

import meanings { Catalog, Entry, Evidence, Mention }
import random

type Order = forward | backward | shuffled

// The entries are a grid, with a column for each name and a row for each of its meanings.
data Shape {
  names: Size,
  rows: Size,
  // Whether each entry shares a link with the entries beside it, and with those above and below it.
  links_across: Bool,
  links_down: Bool,
  // The entries in this many of the last rows also carry the next name.
  shared_rows: Size,
  // Popularity rises or falls by this much from row to row.
  slope: Int,
  // Whether one more entry is mentioned, which has many aliases and a link with every other entry.
  has_hub: Bool,
  // This many of the first name's meanings are also mentioned with a pin.
  pins: Size,
  order: Order,
  required: Evidence,
}

// Makes the same draws for every size.
fn draw_shape(edit rng: random.Rng, size: Size) -> Shape {
  few = 1 + rng.below(3)
  (names, rows) = if rng.below(2) == 0 { (size, few) } else { (few + 1, size) }
  Shape {
    names,
    rows,
    links_across: rng.below(4) > 0,
    links_down: rng.below(4) == 0,
    shared_rows: rows * rng.below(3) / 2,
    slope: rng.below(3) - 1,
    has_hub: rng.below(4) == 0,
    pins: [0, 1, rows][rng.below(3)],
    order: Order.all[rng.below(3)],
    required: Evidence(0.5) * rng.below(4),
  }
}

fn Shape.entry(self, name: Size, row: Size) -> Entry {
  var entry = Entry {
    id: "{name} {row}",
    aliases: ["name {name}"],
    popularity: @rows + @slope * row,
    links: ["own {name} {row}"],
  }

  if row >= @rows - @shared_rows { entry.aliases.push("name {name + 1}") }
  if @links_across {
    entry.links.extend(["across {name} {row}", "across {name + 1} {row}"])
  }

  if @links_down {
    entry.links.extend(["down {name} {row}", "down {name} {row + 1}"])
  }

  entry
}

// Resolves the seed's document, and says whether every mention got an answer.
pub fn drawn(seed: u32, size: Size, lead: Evidence? = none) -> Bool {
  var rng = random.new(seed)
  shape = draw_shape(edit rng, size)
  var entries =
    List.filled_by(shape.names * shape.rows, at => shape.entry(at / shape.rows, at % shape.rows))
  var mentions = List.filled_by(shape.names, name => Mention { text: "name {name}" })
  for row in 0..shape.pins { mentions.push(Mention { text: "name 0", pin: "0 {row}" }) }
  if shape.has_hub {
    aliases = List.filled_by(size, at => "name {size + 1 + at}")
    mentions.push(Mention { text: aliases[size - 1] })
    entries.push(Entry { id: "hub", aliases, links: entries.map(entry => "own {entry.id}") })
  }

  match shape.order {
    :forward => {}
    :backward => mentions.reverse()
    :shuffled => rng.shuffle(edit mentions)
  }

  resolutions = meanings.resolve(Catalog.new(entries), mentions, shape.required, lead)
  resolutions.all(resolution => (resolution.id else resolution.rejected) is not none)
}
