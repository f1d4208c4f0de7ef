fn ids_for(catalog: Catalog, alias: Str) -> List<Text> {
  catalog.carriers(normalize(alias)).map(index => catalog.records[index].id)
}

test "an alias finds its entries, the most popular first, and then by id" {
  catalog = Catalog.new([
    Entry { id: "planet", aliases: ["Mercury"], popularity: 5 },
    Entry { id: "element", aliases: ["Mercury", "Hg"], popularity: 5 },
    Entry { id: "singer", aliases: ["Freddie Mercury", "Mercury"], popularity: 9 },
  ])

  expect ids_for(catalog, "Mercury") == ["singer", "element", "planet"]
  expect ids_for(catalog, "Hg") == ["element"]
  expect ids_for(catalog, each("planet", "Freddie", "")).is_empty()
  expect catalog.find("element") == 1 and catalog.find("Element") is none
}

test "case, spacing and the way that an accent was typed don't matter, but the accent does" {
  catalog = Catalog.new([Entry { id: "city", aliases: ["São Paulo"] }])
  expect ids_for(catalog, each("SÃO PAULO", " são\r\n  paulo\t", "Sa\u{303}o Paulo")) == ["city"]
  expect ids_for(catalog, each("Sao Paulo", "SãoPaulo")).is_empty()
}

test "an entry that repeats an alias is found once" {
  catalog = Catalog.new([Entry { id: "planet", aliases: ["Venus", "Hesperus", "VENUS"] }])
  expect ids_for(catalog, "Venus") == ["planet"]
}

test "two entries can't have one id" {
  entries = [Entry { id: "a", aliases: ["Venus"] }, Entry { id: "a", aliases: ["Mars"] }]
  expect Catalog.new(entries) fails DuplicateId { id: "a" }
}

expect "{DuplicateId { id: "a" }}" == `more than one entry has the id "a"`
