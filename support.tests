import ./catalog { Entry }
import ./samples { entry, graph_of, mentions, mercury_catalog }

// Describes the offers to one candidate of the first mention.
fn offers(catalog: Catalog, texts: List<Text>, id: Str) -> List<Text> {
  graph = graph_of(catalog, mentions(texts))
  receiver = Candidate { contest: 0, entry: catalog.find(id) else panic("the id is an entry's") }
  graph.offers_to(receiver)
    .map(offer => {
      "{catalog.records[graph.candidates[offer.from].entry].id} {offer.strength}"
    })
    .sorted()
}

test "related candidates of other mentions offer support" {
  texts: List<Text> = ["Mercury", "Venus", "Copper", "Tin"]
  expect offers(mercury_catalog(), texts, "planet") == ["venus 0.500000"]
  expect offers(mercury_catalog(), texts, "element") == ["copper 0.333333", "tin 0.333333"]
  expect offers(mercury_catalog(), texts, "singer").is_empty()
}

test "rivals don't support each other, even by way of another mention" {
  catalog = mercury_catalog()
  expect catalog.relatedness("planet", "element") == 0.5
  other = each("Mercury", "Hg", "Mercury=element")
  expect offers(catalog, [each("Mercury", "Mercury=planet"), other], "planet")
    .all(offer => offer.starts_with("planet"))
  expect offers(catalog, ["Hg", "Mercury=planet"], "element").is_empty()
}

test "two meanings of one name may support each other under names that they don't share" {
  catalog = Catalog.new([
    entry("father", ["Bush", "George H. W. Bush"], 1, ["family"]),
    entry("son", ["Bush", "George W. Bush"], 1, ["family"]),
  ])

  texts: List<Text> = ["George H. W. Bush", "George W. Bush", "Bush=son"]
  expect offers(catalog, texts, "father") == ["son 0.500000"]
}

test "an entry supports itself if it's all that two mentions have in common" {
  catalog = mercury_catalog()
  expect offers(catalog, ["Mercury", "Freddie Mercury"], "singer") == ["singer 1.000000"]
  expect offers(catalog, ["Mercury", "Mercury=singer"], "singer") == ["singer 1.000000"]
  expect offers(catalog, ["Mercury", "Mercury"], "singer").is_empty()
}

test "an entry that isn't one of the mention's candidates still gets its offers" {
  expect offers(mercury_catalog(), ["Mercury", "Copper"], "copper") == ["copper 1.333333"]
}

test "two names that are ambiguous in the same way say nothing about each other" {
  catalog = Catalog.new([
    entry("country", ["Georgia", "Georgian"], 1, []),
    entry("state", ["Georgia", "Georgian"], 1, []),
  ])

  expect offers(catalog, ["Georgia", "Georgian"], each("country", "state")).is_empty()
}
