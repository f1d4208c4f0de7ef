// Gives each link a number, and counts the entries that have it.

import ./catalog { Entry, EntryIndex, Link, is_rising }

// Returns each entry's links, and the number of entries that have each link.
internal fn index_links(
  entries: [Entry],
  by_id: Map<Text, EntryIndex>,
) -> (List<List<Link>>, List<Size>) {
  proved require are_positions(entries, by_id)
  claim are_links_of(entries, result.0) and links_are_counted(result.0, result.1)
  claim result.0.size == entries.size

  var (links_by_entry, link_count) = number_links(entries, by_id)
  spec found = links_by_entry
  for index, edit links in links_by_entry {
    invariant every done in 0..index { is_rising(links_by_entry[done]) }
    invariant every at, each in links_by_entry { have_same_links(each, found[at]) }

    links.sort()
    links.dedup()
  }

  proof order_is_ignored(entries, found, links_by_entry)
  holder_counts = count_holders(links_by_entry, link_count)
  (links_by_entry, holder_counts)
}

// Returns each entry's links, with repeats, and the number of different links. Every entry has a
// link to itself, and a link between two entries goes both ways, so those two share both of its
// ends.
fn number_links(entries: [Entry], by_id: Map<Text, EntryIndex>) -> (List<List<Link>>, Size) {
  proved require are_positions(entries, by_id)
  claim are_links_of(entries, result.0) and result.0.size == entries.size

  var links_by_entry = List.filled_by(entries.size, index => List.filled(1, Link(index)))
  var topics = Map<Text, Link>()
  spec var labels = entries.map(entry => entry.id)
  for index, entry in entries {
    invariant has_no_extra_links(entries, labels, links_by_entry)
    invariant every at, links in links_by_entry { links.has(at) }

    for at, target in entry.links {
      invariant are_labels(entries, by_id, topics, labels)
      invariant has_no_extra_links(entries, labels, links_by_entry)
      invariant every done in 0..index {
        every each in entries[done].links { is_linked(entries, labels, links_by_entry, done, each) }
      }

      invariant every done in 0..at {
        is_linked(entries, labels, links_by_entry, index, entry.links[done])
      }

      if by_id.get(target) is some(other) {
        links_by_entry[index].push(other)
        links_by_entry[other].push(index)
      } else {
        spec labels = if topics.has(target) { labels } else { labels + [target] }
        unused = entries.size + topics.size
        links_by_entry[index].push(topics.get_or_insert(target, unused))
      }
    }
  }

  prove are_labeled(entries, Labels { texts: labels }, links_by_entry)
  (links_by_entry, entries.size + topics.size)
}

fn count_holders(links_by_entry: [List<Link>], link_count: Size) -> List<Size> {
  proved require every links in links_by_entry { is_rising(links) }
  claim links_are_counted(links_by_entry, result)

  var counts = List.filled(link_count, Size(0))
  for links in links_by_entry {
    spec before = counts
    for at, link in links {
      invariant every other in 0..link_count {
        counts[other] == before[other] + Int(links[..at].has(other))
      }

      counts[link] += 1
    }
  }

  counts
}

// The claims are written in terms of these definitions.

internal spec fn links_are_counted(links_by_entry: [List<Link>], counts: [Size]) -> Bool {
  (every links in links_by_entry {
    is_rising(links) and every link in links { link < counts.size }
  })
    and every link in 0..counts.size {
      counts[link] == links_by_entry.count(links => links.has(link))
    }
}

// Whether the entry is the target, lists it, or is listed by it.
spec fn has_link(entries: [Entry], entry: Entry, target: Text) -> Bool {
  entry.id == target
    or entry.links.has(target)
    or any other in entries { other.id == target and other.links.has(entry.id) }
}

// The text that each Link stands for.
spec data Labels { texts: List<Text> }

// Whether each Link stands for a different text, and each entry has just the ones that it should.
internal spec fn are_links_of(entries: [Entry], links_by_entry: [List<Link>]) -> Bool {
  opaque

  any labels: Labels { are_labeled(entries, labels, links_by_entry) }
}

spec fn are_labeled(entries: [Entry], labels: Labels, links_by_entry: [List<Link>]) -> Bool {
  labels.texts.all_distinct(text => text)
    and has_no_extra_links(entries, labels.texts, links_by_entry)
    and every index, entry in entries {
      every target: Text {
        if has_link(entries, entry, target) {
          has_label(labels.texts, links_by_entry[index], target)
        }
      }
    }
}

spec fn has_no_extra_links(entries: [Entry], labels: [Text], links_by_entry: [List<Link>]) -> Bool {
  links_by_entry.size == entries.size and every index, links in links_by_entry {
    every link in links {
      link < labels.size and has_link(entries, entries[index], labels[link])
    }
  }
}

spec fn has_label(labels: [Text], links: [Link], target: Text) -> Bool {
  any link in links { link < labels.size and labels[link] == target }
}

// Whether the entry's link to the target has been recorded, at both ends if it's to an entry.
spec fn is_linked(
  entries: [Entry],
  labels: [Text],
  links_by_entry: [List<Link>],
  index: Int,
  target: Text,
) -> Bool {
  links_by_entry.size == entries.size
    and 0 <= index < entries.size
    and has_label(labels, links_by_entry[index], target)
    and every at, other in entries {
      if other.id == target {
        any link in links_by_entry[at] { link == index }
      }
    }
}

spec fn are_labels(
  entries: [Entry],
  by_id: Map<Text, EntryIndex>,
  topics: Map<Text, Link>,
  labels: [Text],
) -> Bool {
  labels.size == entries.size + topics.size
    and (every index, entry in entries { labels[index] == entry.id })
    and (every text, link in topics { entries.size <= link < labels.size and labels[link] == text })
    and every link, text in labels { (by_id.get(text) else topics.get(text)) == link }
}

internal spec fn are_positions(entries: [Entry], by_id: Map<Text, EntryIndex>) -> Bool {
  (every index, entry in entries { by_id.get(entry.id) == index })
    and every id, index in by_id { index < entries.size and entries[index].id == id }
}

spec fn have_same_links(a: [Link], b: [Link]) -> Bool {
  (every link in a { b.has(link) }) and every link in b { a.has(link) }
}

proof fn order_is_ignored(entries: [Entry], found: [List<Link>], tidied: [List<Link>]) {
  require are_links_of(entries, found), tidied.size == found.size
  require every index, links in tidied { have_same_links(links, found[index]) }
  claim are_links_of(entries, tidied)
}
