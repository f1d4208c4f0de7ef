import random

fn search(phrases: List<Text>, texts: List<Text>) -> List<Size?> {
  first_sightings(phrases.map(each => each.words().list()), texts.map(each => each.words().list()))
}

test "a phrase is found in the first text that has its words one after another" {
  expect search(["b c", "a", "a c", "b c"], ["c b", "a b c", "b c"]) == [1, 1, none, 1]
  expect search(["a"], []) == [none] and search([], ["a"]).is_empty()
}

test "a phrase doesn't run from one text into the next" {
  expect search(["a b"], ["a", "b"]) == [none]
}

test "a phrase is found inside another, across one, and after a false start" {
  expect search(["a b c d", "b c", "c", "c e", "a a b"], ["a a a b c e"]) == [none, 0, 0, 0, 0]
}

// There are few different words, so that phrases overlap in every way.
fn draw(edit rng: random.Rng, most: Int) -> Text {
  List.filled_by(rng.below(most + 1), _ => "{rng.below(5) / 2}").join(" ")
}

test "the answers are those of a plain search" (seed: u32) {
  var rng = random.new(seed)
  for _ in 0..10 {
    phrases = List.filled_by(rng.below(12), _ => draw(edit rng, 6))
    texts = List.filled_by(rng.below(5), _ => draw(edit rng, 14))
    for at, sighting in search(phrases, texts) {
      expect sighting == texts.find_where(text => phrases[at] != "" and text.contains(phrases[at]))
    }
  }
}
