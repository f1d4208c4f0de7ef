// The user's entries, indexed by id and by alias.

import unicode

// One thing that a mention can mean.
pub data Entry {
  id: Text,
  // The names that it goes by. Its id isn't one unless it's listed here.
  aliases: List<Text>,
  // Any count, such as page views. Only its ratio to a rival's matters.
  popularity: Size = 0,
}

// A position in a catalog's records.
pub type EntryIndex = Size

// An entry as the catalog keeps it. Its names are the normalized forms of its aliases.
pub data Record { id: Text, names: List<Text>, popularity: Size }

pub type Catalog {
  pub readonly records: List<Record>,
  by_id: Map<Text, EntryIndex>,
  by_name: Map<Text, List<EntryIndex>>,
}

pub data DuplicateId { id: Text }

DuplicateId is Shown {
  fn text(self) -> Text { "more than one entry has the id \"{@id}\"" }
}

// Returns the form in which aliases and mentions are compared. It ignores case, how an accent was
// typed, and the spacing of words, since a document may break a name across lines.
pub fn normalize(alias: Str) -> Text { unicode.name_key(alias).words().list().join(" ") }

pub fn Catalog.new(entries: [Entry]) -> Catalog fails DuplicateId {
  var records = List<Record>(), by_id = Map<Text, EntryIndex>()
  for index, entry in entries {
    if by_id.has(entry.id) { fail DuplicateId { id: entry.id } }
    by_id[entry.id] = index
    names = entry.aliases.map(alias => normalize(alias))
    records.push(Record { id: entry.id, names, popularity: entry.popularity })
  }

  by_name = index_by_name(records)
  Catalog { records, by_id, by_name }
}

fn index_by_name(records: [Record]) -> Map<Text, List<EntryIndex>> {
  var by_name = Map<Text, List<EntryIndex>>()
  for index, record in records {
    for name in record.names {
      // Two aliases may have one normalized form, and an entry mustn't become its own rival.
      edit carriers = by_name.get_or_insert(name, [])
      if carriers.last() != index { carriers.push(index) }
    }
  }

  by_name
}

pub fn Catalog.find(self, id: Str) -> EntryIndex? { @by_id.get(id) }

// Returns the entries that carry a normalized name, the most popular first, and then by id.
pub fn Catalog.carriers(self, name: Str) -> List<EntryIndex> {
  carriers = @by_name.get(name) else return []
  carriers.sorted_by(index => (-@records[index].popularity, @records[index].id[..]))
}
