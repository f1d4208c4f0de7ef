import ./elimination { eliminate }
import ./samples { graph_of, mentions, mercury_catalog }

test "a candidate keeps an entry's support until the last mention that chose it is unknown" {
  catalog = mercury_catalog()
  written = mentions(["Mercury", "Venus", "Morning Star", "Copper", "Tin"])
  graph = graph_of(catalog, written)
  choices = ["element", "venus", "venus", "copper", "tin"].map(id => catalog.find(id))
  [planet, element] = ["planet", "element"].map(id => {
    Candidate { contest: 0, entry: catalog.find(id) else panic("it's in the catalog") }
  }) else panic("there are two")

  var outcomes = eliminate(graph)
  outcomes[0] = Outcome { winner: element.entry, runner_up: planet.entry }
  var scales = Scales.new(graph, outcomes)
  expect scales.choices == choices
  expect scales.evidence(planet) == 0.5 and scales.evidence(element) == 0.666666

  expect scales.reject(1) == [2]
  expect scales.evidence(planet) == 0.5
  expect scales.reject(2).is_empty()
  expect scales.evidence(planet) == 0

  expect scales.reject(3).sorted() == [0, 4]
  expect scales.reject(3).is_empty()
  expect scales.evidence(element) == 0.333333
  expect scales.choices == [choices[0], none, none, none, choices[4]]
}
