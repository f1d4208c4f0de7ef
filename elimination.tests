import ./catalog { Catalog }
import ./samples { entry, graph_of, mentions, mercury_catalog }

// Describes each contest's outcome, as in "planet over singer".
fn outcomes(catalog: Catalog, texts: List<Text>) -> List<Text> {
  eliminate(graph_of(catalog, mentions(texts))).map(outcome => {
    winner = catalog.records[outcome.winner else return "nobody"].id
    runner_up = catalog.records[outcome.runner_up else return winner].id
    "{winner} over {runner_up}"
  })
}

test "candidates that fit together beat more popular ones" {
  catalog = mercury_catalog()
  expect outcomes(catalog, ["Mercury", "Venus"]) == ["planet over singer", "venus over player"]
  expect outcomes(catalog, ["Mercury", "Copper"]) == ["element over singer", "copper"]
}

test "with no support, the most popular wins" {
  expect outcomes(mercury_catalog(), ["Mercury", "Pluto"]) == ["singer over planet", "nobody"]
}

test "popularity can make up for less than half of a rival's support, and no more" {
  (links, expected) = each((2, "famous over obscure"), (3, "obscure over famous"))
  catalog = Catalog.new([
    entry("famous", ["A"], 1 << 56, ["x"]),
    entry("obscure", ["A"], 0, List.filled_by(links, i => "y{i}")),
    entry("b", ["B"], 0, ["x", "y0", "y1", "y2"]),
  ])

  expect outcomes(catalog, ["A", "B"]) == [expected, "b"]
}

test "a candidate that's removed takes its support with it" {
  // At first a1 leads, but only because of b1, which C rules out.
  catalog = Catalog.new([
    entry("a1", ["A"], 1, ["p", "q", "r"]),
    entry("a2", ["A"], 1, ["s", "t"]),
    entry("a3", ["A"], 1, ["p"]),
    entry("b1", ["B"], 0, ["p", "q", "r"]),
    entry("b2", ["B"], 1, ["u", "v"]),
    entry("c", ["C"], 1, ["s", "t", "u", "v"]),
  ])

  expect outcomes(catalog, ["A", "B"]) == ["a1 over a3", "b1 over b2"]
  expect outcomes(catalog, ["A", "B", "C"]) == ["a2 over a1", "b2 over b1", "c"]
}

test "a mention with many candidates has no more say than one with few" {
  catalog = Catalog.new([
    entry("a1", ["A"], 1, ["crowd"]),
    entry("a2", ["A"], 1, ["pair"]),
    entry("b1", ["B"], 1, ["crowd", "x"]),
    entry("b2", ["B"], 1, ["crowd", "x"]),
    entry("b3", ["B"], 1, ["crowd", "x"]),
    entry("c", ["C"], 1, ["pair", "x"]),
  ])

  expect outcomes(catalog, ["A", "B", "C"])[0] == "a2 over a1"
}

// B and C both put forward x for a1, which has 0.5 from it, and would have 0.333333 from y. Its
// rival a2 has 0.666666. Since z is also in both, x only supports itself if one of them is pinned.
fn shared_favorite() -> Catalog {
  Catalog.new([
    entry("a1", ["A"], 0, ["p", "q"]),
    entry("a2", ["A"], 0, ["r", "s"]),
    entry("x", ["B", "C"], 0, ["p"]),
    entry("y", ["B"], 0, ["q", "t", "u"]),
    entry("z", ["B", "C"], 0, []),
    entry("d", ["D"], 0, ["r", "s", "t", "u"]),
    entry("other", [], 0, ["q", "r", "s"]),
  ])
}

test "a mention doesn't offer its second best when another puts forward the same entry" {
  expect outcomes(shared_favorite(), ["A", "B", "C=x", "D"])[0] == "a2 over a1"
}

test "a removal can raise another candidate's support" {
  // Once x is removed from B, a1 has y from B and x from C.
  expect outcomes(shared_favorite(), ["A", "B", "C", "D"])
    == ["a1 over a2", "y over x", "x over z", "d"]
}

test "of equally related candidates, a mention puts forward the more popular, then the first id" {
  // C puts forward x, so a1 only gets a second say if B puts forward x's rival.
  (rival, popularity, expected) = each(
    ("y", 2, "a1 over a2"),
    ("w", 0, "a2 over a1"),
    ("w", 1, "a1 over a2"),
    ("y", 1, "a2 over a1"),
  )
  catalog = Catalog.new([
    entry("a1", ["A"], 0, ["p", "q"]),
    entry("a2", ["A"], 0, ["r", "s"]),
    entry("x", ["B", "C"], 1, ["p"]),
    entry(rival, ["B"], popularity, ["q", "t", "u"]),
    entry("d", ["D"], 0, ["r", "s", "t", "u"]),
    entry("other", [], 0, ["r", "s"]),
  ])

  expect outcomes(catalog, ["A", "B", "C", "D"])[0] == expected
}

test "a rival's support doesn't sway the removals, even by way of another mention" {
  // If a3 could support its rival a2 as a meaning of B, then a2 would outlast a1. B goes to b in
  // the end, so a3 would never be shown as a supporter.
  catalog = Catalog.new([
    entry("a1", ["A"], 1, ["p"]),
    entry("a2", ["A"], 1, ["q", "r"]),
    entry("a3", ["A", "B"], 1, ["q", "r"]),
    entry("b", ["B"], 1, List.filled_by(9, i => "t{i}")),
    entry("c", ["C"], 1, List.filled_by(9, i => "t{i}") + ["p"]),
  ])

  expect outcomes(catalog, ["A", "B", "C"]) == ["a3 over a1", "b over a3", "c"]
}

test "an exact tie goes to the first id" {
  catalog =
    Catalog.new([entry("b", ["X"], 0, []), entry("a", ["X"], 0, []), entry("c", ["X"], 0, [])])
  expect outcomes(catalog, ["X"]) == ["a over b"]
}
