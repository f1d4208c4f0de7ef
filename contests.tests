import ./samples { mercury_catalog }

test "mentions with the same name and pin share a contest" {
  document = gather(mercury_catalog(), [
    Mention { text: "Mercury" },
    Mention { text: "Pluto" },
    Mention { text: "MERCURY" },
    Mention { text: "Mercury", pin: "element" },
  ])

  expect document.contest_by_mention == [0, 1, 0, 2]
  expect document.contests == [
    Contest { name: "mercury", pin: none, first_mention: 0, candidates: [2, 0, 1] },
    Contest { name: "pluto", pin: none, first_mention: 1, candidates: [] },
    Contest { name: "mercury", pin: 1, first_mention: 3, candidates: [1] },
  ]
}

test "a pin has to name an entry that carries the alias" {
  catalog = mercury_catalog()
  expect gather(catalog, [
    Mention { text: "Tin" },
    Mention { text: "Mercury", pin: "god" },
  ]) fails BadPin { mention: 1, id: "god", reason: :no_such_entry }
  expect gather(catalog, [Mention { text: "Mercury", pin: "tin" }]) fails BadPin {
    mention: 0,
    id: "tin",
    reason: :lacks_alias,
  }
}

test "a bad pin says what's wrong with it" {
  missing = BadPin { mention: 1, id: "god", reason: :no_such_entry }
  expect "{missing}" == `mention 1 is pinned to "god", which isn't in the catalog`
  misnamed = BadPin { mention: 0, id: "tin", reason: :lacks_alias }
  expect "{misnamed}" == `mention 0 is pinned to "tin", which doesn't carry its alias`
}
