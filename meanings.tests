import ./samples { entry, ids, mentions, mercury_catalog }

test "Mercury means one thing beside Venus and another beside Copper" {
  expect ids(mercury_catalog(), ["Mercury", "Venus"]) == ["planet", "venus"]
  expect ids(mercury_catalog(), ["Mercury", "Copper"]) == ["element", "copper"]
  expect ids(mercury_catalog(), ["Freddie Mercury", "Mercury"]) == ["singer", "singer"]
}

test "a resolution has its supporters and its runner-up" {
  resolutions = resolve(mercury_catalog(), mentions(["Tin", "Mercury", "Venus=venus", "Copper"]))
  expect resolutions[1].value == Resolution {
    id: "element",
    evidence: 0.666666,
    supporters: [
      Supporter { id: "copper", mention: 3, strength: 0.333333 },
      Supporter { id: "tin", mention: 0, strength: 0.333333 },
    ],
    runner_up: RunnerUp { id: "planet", evidence: 0.5 },
  }
}

test "a name that nothing carries is unknown, even if no evidence is required" {
  expect resolve(mercury_catalog(), mentions(["Pluto"]), 0)[0].value == Resolution {}
  expect ids(Catalog.new([]), ["Pluto", ""], 0) == ["?", "?"]
  expect ids(mercury_catalog(), []).is_empty()
}

test "having no rivals isn't evidence, and nor is being repeated" {
  resolutions = resolve(mercury_catalog(), mentions(["Copper", "Queen", "Copper"]))
  expect resolutions[0].value == Resolution { rejected: "copper" }
  expect resolutions[1].value == Resolution { rejected: "band" }
  expect resolutions[2].value == Resolution { rejected: "copper" }
}

test "if no evidence is required, a lone mention gets its most popular meaning" {
  expect ids(mercury_catalog(), ["Mercury"], 0) == ["singer"]
}

test "exactly the required evidence is enough" {
  expect ids(mercury_catalog(), ["Mercury", "Venus"], 0.5) == ["planet", "venus"]
  expect ids(mercury_catalog(), ["Mercury", "Venus"], 0.500001) == ["?", "?"]
}

test "by default, a link is enough if at most 100 entries have it" {
  (size, expected) = each((100, "0"), (101, "?"))
  catalog = Catalog.new(List.filled_by(size, i => entry("{i}", ["{i}"], 0, ["topic"])))
  expect (resolve(catalog, mentions(["0", "1"]))[0].id else "?") == expected
}

test "an unknown supports nobody" {
  // The ends of this chain have too little evidence, and without them so has the rest.
  catalog = Catalog.new(List.filled_by(5, i => entry("e{i}", ["{i}"], 0, ["{i}", "{i + 1}"])))
  expect ids(catalog, ["2", "1", "3", "0", "4"], 1) == ["?", "?", "?", "?", "?"]
  expect ids(catalog, ["2", "1", "3", "0=e0", "4=e4"], 1) == ["e2", "e1", "e3", "e0", "e4"]
}

test "winners that hold each other up resolve, even if a weak one among them falls" {
  catalog = Catalog.new([
    entry("a", ["A"], 0, ["ab", "ca"]),
    entry("b", ["B"], 0, ["ab", "bc"]),
    entry("c", ["C"], 0, ["bc", "ca", "cd"]),
    entry("d", ["D"], 0, ["cd"]),
  ])

  expect ids(catalog, ["D", "C", "B", "A"], 1) == ["?", "c", "b", "a"]
}

test "an entry that's chosen under several names supports once" {
  texts: List<Text> = ["Mercury", "Morning Star", "Venus", "Venus=venus"]
  resolution = resolve(mercury_catalog(), mentions(texts))[0]
  expect resolution.supporters == [Supporter { id: "venus", mention: 1, strength: 0.5 }]
}

// Mercury is the metal by 0.666666 to 0.5, so a second say for Venus would make it the planet.
fn narrow_win() -> List<Entry> {
  [
    entry("planet", ["Mercury"], 0, ["planets"]),
    entry("element", ["Mercury"], 0, ["metals"]),
    entry("venus", ["Venus", "Morning Star"], 0, ["planets"]),
    entry("tin", ["Tin"], 0, ["metals"]),
    entry("copper", ["Copper"], 0, ["metals"]),
  ]
}

fn after_the_metals(entries: [Entry], texts: List<Text>) -> List<Frozen<Resolution>> {
  resolve(Catalog.new(entries), mentions(["Mercury", "Tin", "Copper"]) + mentions(texts))
}

fn the_metal() -> Resolution {
  Resolution {
    id: "element",
    evidence: 0.666666,
    supporters: [
      Supporter { id: "copper", mention: 2, strength: 0.333333 },
      Supporter { id: "tin", mention: 1, strength: 0.333333 },
    ],
    runner_up: RunnerUp { id: "planet", evidence: 0.5 },
  }
}

test "repeating a name gives its entry no second say" {
  venus = each("Venus", "Venus=venus")
  expect after_the_metals(narrow_win(), [venus, venus])[0].id == "element"
}

test "an entry has one say, however many names or pins mention it" {
  resolutions = after_the_metals(narrow_win(), [each("Venus=venus", "Morning Star"), "Venus"])
  expect resolutions[0].value == the_metal()
  expect resolutions[3..].all(venus => venus.id == "venus" and venus.evidence == 1.5)
}

test "an entry has one say while its names still have rivals" {
  rivals = [
    entry("goddess", ["Venus"], 0, ["myths", "Rome"]),
    entry("lucifer", ["Morning Star"], 0, ["myths", "Rome"]),
  ]

  resolutions = after_the_metals(narrow_win() + rivals, ["Venus", "Morning Star"])
  expect resolutions[0].value == the_metal()
  expect resolutions[3..].all(venus => venus.id == "venus" and venus.evidence == 1.5)
  expect resolutions[3].runner_up == RunnerUp { id: "goddess", evidence: 0 }
  expect resolutions[4].runner_up == RunnerUp { id: "lucifer", evidence: 0 }
}

test "two different entries have two says" {
  var entries = narrow_win() + [entry("messenger", ["Messenger"], 0, ["probes"])]
  entries[0].links.push("probes")
  mercury = after_the_metals(entries, ["Venus", "Messenger"])[0]
  expect mercury.id == "planet" and mercury.evidence == 1
  expect mercury.runner_up == RunnerUp { id: "element", evidence: 0.666666 }
}

test "a runner-up doesn't replace a rejected winner, even if it has enough evidence" {
  catalog = Catalog.new([
    entry("famous", ["A"], 100, ["x"]),
    entry("obscure", ["A"], 1, ["y", "z"]),
    entry("b", ["B"], 0, ["x", "y", "z"]),
    entry("other", [], 0, ["z"]),
  ])

  resolution = resolve(catalog, mentions(["A", "B=b"]), 0.6)[0]
  expect resolution.rejected == "famous" and resolution.evidence == 0.5
  expect resolution.runner_up == RunnerUp { id: "obscure", evidence: 0.833333 }
}

test "a pin holds against the evidence, and needs none" {
  texts: List<Text> = ["Mercury=singer", "Copper", "Tin"]
  expect resolve(mercury_catalog(), mentions(texts), 9)[0].value == Resolution { id: "singer" }
}

test "a pin steers the other mentions" {
  expect ids(mercury_catalog(), ["Mercury", "Venus=player"]) == ["?", "player"]
  expect ids(mercury_catalog(), ["Mercury", "Mercury=element"]) == ["element", "element"]
}

test "a pin that can't be kept fails the call" {
  expect resolve(mercury_catalog(), mentions(["Tin", "Mercury=tin"])) fails BadPin {
    mention: 1,
    id: "tin",
    reason: :lacks_alias,
  }
}
