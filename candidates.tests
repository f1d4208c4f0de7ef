import ./contests { Mention }
import ./samples { graph_of, mercury_catalog }

test "of candidates that tie after the name, the later kind is last, and no kind is first" {
  catalog = mercury_catalog()
  kinds: List<Text?> = ["metal", "", none, "Metal"]
  tins = kinds.map(kind => Mention { text: "Tin", kind })
  graph = graph_of(catalog, tins)
  expect graph.candidates.map(candidate => candidate.contest) == [2, 1, 3, 0]
}
