// Resolves the name Mercury in several documents, and prints the reasons for each answer.

import meanings { Catalog, Entry, Mention, Resolution }

fn entry(id: Str, aliases: List<Text>, popularity: Size, links: List<Text>) -> Entry {
  Entry { id, aliases, popularity, links }
}

fn describe(resolution: Resolution) -> Text {
  id = resolution.id else {
    rejected = resolution.rejected else return "unknown, since no entry has that name"
    return "unknown, since {rejected} has evidence of only {resolution.evidence}"
  }

  var text = "{id}, with evidence of {resolution.evidence}"
  for supporter in resolution.supporters { text.add("\n    supported by {supporter.id}") }
  if resolution.runner_up is some(rival) { text.add("\n    chosen over {rival.id}") }
  text
}

fn report(catalog: Catalog, mentions: [Mention]) {
  Console.print(mentions.map(mention => mention.text).join(", "))
  for at, resolution in meanings.resolve(catalog, mentions) {
    Console.print("  {mentions[at].text}: {describe(resolution.value)}")
  }
}

fn main() {
  catalog = Catalog.new([
    entry("mercury-planet", ["Mercury"], 500, ["sun", "planets"]),
    entry("mercury-element", ["Mercury", "Hg"], 400, ["metals"]),
    entry("freddie-mercury", ["Mercury", "Freddie Mercury"], 900, ["queen-band"]),
    entry("venus-planet", ["Venus"], 600, ["sun", "planets"]),
    entry("venus-williams", ["Venus", "Venus Williams"], 700, ["tennis"]),
    entry("sun", ["Sun"], 800, []),
    entry("copper", ["Copper", "Cu"], 300, ["metals"]),
    entry("queen-band", ["Queen"], 800, []),
    entry("queen-chess", ["Queen"], 200, ["chess"]),
  ])

  report(catalog, [Mention { text: "Mercury" }, Mention { text: "Venus" }])
  report(catalog, [Mention { text: "Mercury" }, Mention { text: "Copper" }])
  report(catalog, [Mention { text: "Mercury" }, Mention { text: "Queen", pin: "queen-band" }])
  report(catalog, [Mention { text: "Copper" }, Mention { text: "Pluto" }])
}
