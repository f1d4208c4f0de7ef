// The user's entries, indexed by id and by alias, and what each of their links and cues is worth.

import ./links { are_links_of, index_links, links_are_counted }
import ./spelling { normalize, wording }
import ./sums { sum_of_some }

// One thing that a mention can mean.
pub data Entry {
  id: Text,
  // The names that it goes by. Its id isn't one unless it's listed here.
  aliases: List<Text>,
  // Any count, such as page views. Only its ratio to a rival's matters.
  popularity: Size = 0,
  // The ids of other entries, or any other texts, such as topics, that entries may have in common.
  links: List<Text> = [],
  // What it is, such as a person or a place. If it lists none, it fits any kind that's expected.
  kinds: List<Text> = [],
  // Words or phrases that often appear near it.
  cues: List<Text> = [],
}

// An amount of support. A link or a cue is worth 1 divided by the number of entries that have it.
pub type Evidence = Decimal(6)

// A position in a catalog's records.
internal type EntryIndex = Size

// Stands for something that's linked to. An entry's is its EntryIndex, and the topics come after.
internal type Link = Size

// An entry as the catalog keeps it. Its names are the normalized forms of its aliases, sorted. Its
// cues are the wordings of those that it was given, once each.
internal data Record {
  id: Text,
  names: List<Text>,
  popularity: Size,
  kinds: List<Text>,
  cues: List<Text>,
}

pub type Catalog {
  internal readonly records: List<Record>,
  by_id: Map<Text, EntryIndex>,
  by_name: Map<Text, List<EntryIndex>>,
  links_by_entry: List<List<Link>>,
  holder_counts: List<Size>,
  cue_counts: Map<Text, Size>,
}
  claim ids_are_indexed(@records, @by_id)
  claim every record in @records { record.names.is_sorted() }
  claim names_are_carried(@records, @by_name)
  claim names_are_indexed(@records, @by_name)
  claim @links_by_entry.size == @records.size
  claim links_are_counted(@links_by_entry, @holder_counts)
  claim every record in @records { record.cues.all_distinct(cue => cue) }
  claim cues_are_counted(@records, @cue_counts)

pub data DuplicateId { id: Text }

DuplicateId is Shown {
  fn text(self) -> Text { "more than one entry has the id \"{@id}\"" }
}

pub fn Catalog.new(entries: [Entry]) -> Catalog fails DuplicateId {
  claim terminates

  // Only a repeated id fails the call.
  claim succeeds == entries.all_distinct(entry => entry.id)
  claim if succeeds {
    result.records.size == entries.size
      and every index, entry in entries { is_record_of(result.records[index], entry) }
  }

  // The catalog has the aliases that it was given, and no others.
  claim if succeeds {
    every id: Text {
      every text: Text {
        result.has_alias(id, text) == any entry in entries {
          entry.id == id and any alias in entry.aliases { normalize(alias) == normalize(text) }
        }
      }
    }
  }

  // It has the links that it was given, and no others.
  claim if succeeds { result.has_links_of(entries) }

  var records = List<Record>(), by_id = Map<Text, EntryIndex>()
  for index, entry in entries {
    invariant records.size == index and ids_are_indexed(records, by_id)

    if by_id.has(entry.id) { fail DuplicateId { id: entry.id } }
    by_id[entry.id] = index
    names = entry.aliases.map(alias => normalize(alias)).sorted()
    cues = read_cues(entry.cues)
    records.push(Record {
      id: entry.id,
      names,
      popularity: entry.popularity,
      kinds: entry.kinds,
      cues,
    })
  }

  by_name = index_by_name(records)
  (links_by_entry, holder_counts) = index_links(entries, by_id)
  cue_counts = count_cues(records)
  Catalog { records, by_id, by_name, links_by_entry, holder_counts, cue_counts }
}

// Cues with the same words are one cue, and one with no words is ignored.
fn read_cues(given: [Text]) -> List<Text> {
  claim result.all_distinct(cue => cue) and are_cues_of(result, given)

  var cues = given.map(cue => wording(cue))
  cues.retain(cue => not cue.is_empty())
  cues.sort()
  cues.dedup()
  cues
}

fn count_cues(records: [Record]) -> Map<Text, Size> {
  proved require every record in records { record.cues.all_distinct(cue => cue) }
  claim cues_are_counted(records, result)

  var counts = Map<Text, Size>()
  for record in records {
    for cue in record.cues { counts.get_or_insert(cue, 0) += 1 }
  }

  counts
}

fn index_by_name(records: [Record]) -> Map<Text, List<EntryIndex>> {
  claim names_are_carried(records, result) and names_are_indexed(records, result)

  var by_name = Map<Text, List<EntryIndex>>()
  for index, record in records {
    invariant names_are_carried(records[..index], by_name)
    invariant names_are_indexed(records[..index], by_name)

    for at, name in record.names {
      invariant names_are_carried(records[..index + 1], by_name)
      invariant names_are_indexed(records[..index], by_name)
      invariant every done in 0..at { is_listed(by_name, record.names[done], index) }

      // Two aliases may have one normalized form, and an entry mustn't become its own rival.
      edit carriers = by_name.get_or_insert(name, [])
      if carriers.last() != index { carriers.push(index) }
    }
  }

  by_name
}

internal fn Catalog.find(self, id: Str) -> EntryIndex? { @by_id.get(id) }

internal inline fn Catalog.carries(self, entry: EntryIndex, name: Text) -> Bool {
  claim result == @has_name(entry, name)

  // This is asked for each related pair, so it's inline, and an entry may have hundreds of aliases.
  names = @records[entry].names
  names.get(names.partition_point(each => each < name)) == name
}

// Returns the entries that carry a normalized name, the most popular first, and then by id.
internal fn Catalog.carriers(self, name: Str) -> List<EntryIndex> {
  claim every entry in result { entry < @records.size and @records[entry].names.has(name) }
  claim every entry, record in @records {
    if record.names.has(name) { result.has(entry) }
  }

  claim result.all_distinct(entry => entry)
  claim every entry in result { @records[entry].popularity <= @records[result[0]].popularity }

  @ranked(@by_name.get(name) else return [])
}

// Returns these entries with the most popular first, and then by id.
internal fn Catalog.ranked(self, entries: [EntryIndex]) -> List<EntryIndex> {
  entries.sorted_by(index => (-@records[index].popularity, @records[index].id[..]))
}

internal fn Catalog.links(self, entry: EntryIndex) -> [Link] {
  claim result == @links_of(entry)

  @links_by_entry[entry]
}

// What two entries gain by sharing a link. The more entries have it, the less it says about them.
internal fn Catalog.worth(self, link: Link) -> Evidence {
  claim result.units == @exact_worth(link)

  Evidence(1).div(@holder_counts[link], :down)
}

// The total worth of an entry's links, which is its relatedness to itself.
internal fn Catalog.own_worth(self, entry: EntryIndex) -> Evidence {
  claim result.units == @shared_worth(entry, entry)

  @links(entry).sum(link => @worth(link))
}

// What an entry gains if this cue of its is found.
internal fn Catalog.cue_worth(self, cue: Text) -> Evidence {
  claim result.units == @exact_cue_worth(cue)

  Evidence(1).div(@cue_counts[cue], :down)
}

// Returns the total worth of the links that two entries share, or none if an id isn't an entry's.
pub fn Catalog.relatedness(self, id: Str, other_id: Str) -> Evidence? {
  claim result?.units == @exact_relatedness(id, other_id)
  claim terminates

  entry = try @find(id)
  other = try @find(other_id)
  others = Set.of(@links(other))
  links = @links(entry)
  var total = Evidence(0)
  for at, link in links {
    invariant total.units == @worth_to(other, links[..at])

    if others.has(link) { total += @worth(link) }
  }

  total
}

// It doesn't matter which of two entries comes first.
internal proof fn relatedness_is_mutual(catalog: Catalog, a: EntryIndex, b: EntryIndex) {
  claim catalog.shared_worth(a, b) == catalog.shared_worth(b, a)

  limit = catalog.holder_counts.size
  sum_of_some(catalog.links_of(a), limit, link => catalog.worth_to_both(a, b, link))
  sum_of_some(catalog.links_of(b), limit, link => catalog.worth_to_both(a, b, link))
}

// The claims are written in terms of these definitions.

// Whether the entry with this id has an alias that matches the text.
pub spec fn Catalog.has_alias(self, id: Str, text: Str) -> Bool {
  @by_id.get(id) is some(entry)
    and entry < @records.size
    and @records[entry].names.has(normalize(text))
}

internal spec fn Catalog.has_name(self, entry: EntryIndex, name: Text) -> Bool {
  entry < @records.size and @records[entry].names.has(name)
}

// Whether the entry with this id lists the expected kind, or lists none, or none is expected.
pub spec fn Catalog.fits_kind(self, id: Str, expected: Text?) -> Bool {
  @by_id.get(id) is some(entry) and @fits(entry, expected)
}

internal spec fn Catalog.fits(self, entry: EntryIndex, expected: Text?) -> Bool {
  entry < @records.size
    and if expected is some(kind) {
      @records[entry].kinds.is_empty() or @records[entry].kinds.has(kind)
    }
}

// The relatedness of the entries with these ids, in millionths.
pub spec fn Catalog.exact_relatedness(self, id: Str, other_id: Str) -> Int? {
  @shared_worth(try @by_id.get(id), try @by_id.get(other_id))
}

// The total worth of the links that two entries share, in millionths.
internal spec fn Catalog.shared_worth(self, entry: EntryIndex, other: EntryIndex) -> Int {
  claim result >= 0

  @worth_to(other, @links_of(entry))
}

// The total worth of those of these links that the entry has.
internal spec fn Catalog.worth_to(self, entry: EntryIndex, links: [Link]) -> Int {
  claim result >= 0

  links.sum(link => if @links_of(entry).has(link) { @exact_worth(link) } else { 0 })
}

spec fn Catalog.worth_to_both(self, a: EntryIndex, b: EntryIndex, link: Int) -> Int {
  if 0 <= link < @holder_counts.size and @links_of(a).has(link) and @links_of(b).has(link) {
    @exact_worth(link)
  } else {
    0
  }
}

internal spec fn Catalog.links_of(self, entry: EntryIndex) -> [Link] {
  claim is_rising(result)

  if entry < @links_by_entry.size { @links_by_entry[entry] } else { [] }
}

internal spec fn Catalog.exact_worth(self, link: Link) -> Int {
  claim result >= 0

  holders = @links_by_entry.count(links => links.has(link))
  if holders == 0 { 0 } else { 1_000_000 / holders }
}

// The cues of the entry with this id.
pub spec fn Catalog.cues_of(self, id: Str) -> [Text] {
  entry = @by_id.get(id) else return []
  if entry < @records.size { @records[entry].cues } else { [] }
}

// 1 divided by the number of entries that list the cue, in millionths.
pub spec fn Catalog.exact_cue_worth(self, cue: Text) -> Int {
  claim result >= 0

  holders = @records.count(record => record.cues.has(cue))
  if holders == 0 { 0 } else { 1_000_000 / holders }
}

spec fn cues_are_counted(records: [Record], counts: Map<Text, Size>) -> Bool {
  every cue: Text {
    (counts.get(cue) else 0) == records.count(record => record.cues.has(cue))
  }
}

spec fn are_cues_of(cues: [Text], given: [Text]) -> Bool {
  (every cue in cues {
    not cue.is_empty() and any each in given { wording(each) == cue }
  }) and every each in given { wording(each).is_empty() or cues.has(wording(each)) }
}

spec fn is_record_of(record: Record, entry: Entry) -> Bool {
  record.id == entry.id
    and record.popularity == entry.popularity
    and record.kinds == entry.kinds
    and are_cues_of(record.cues, entry.cues)
    and record.names == entry.aliases.map(alias => normalize(alias)).sorted()
}

spec fn ids_are_indexed(records: [Record], by_id: Map<Text, EntryIndex>) -> Bool {
  (every index, record in records { by_id.get(record.id) == index })
    and every id, index in by_id { index < records.size and records[index].id == id }
}

spec fn names_are_carried(records: [Record], by_name: Map<Text, List<EntryIndex>>) -> Bool {
  every name, carriers in by_name {
    is_rising(carriers)
      and every index in carriers { index < records.size and records[index].names.has(name) }
  }
}

spec fn names_are_indexed(records: [Record], by_name: Map<Text, List<EntryIndex>>) -> Bool {
  every index, record in records {
    every name in record.names { is_listed(by_name, name, index) }
  }
}

spec fn is_listed(by_name: Map<Text, List<EntryIndex>>, name: Text, index: Int) -> Bool {
  by_name.get(name) is some(carriers) and any carrier in carriers { carrier == index }
}

internal spec fn is_rising(numbers: [Size]) -> Bool {
  every later in 0..numbers.size {
    every earlier in 0..later { numbers[earlier] < numbers[later] }
  }
}

pub spec fn Catalog.has_links_of(self, entries: [Entry]) -> Bool {
  are_links_of(entries, @links_by_entry)
}
