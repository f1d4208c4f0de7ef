#!/bin/sh
# Proves a program that imports this package and relies on one of its claims. An importer proves
# those again without our saved proofs, so this can fail when `stet prove` here passes. It takes
# about a minute. Run it from the package's folder.

set -eu

package=$PWD
folder=$(mktemp -d)
trap 'rm -rf "$folder"' EXIT

stet new "$folder/importer" tool empty
cd "$folder/importer"
stet add "$package" local/meanings
cat > src/main.stet <<'END'
import local/meanings { Catalog, Entry, Mention }

fn first_id(catalog: Catalog, mentions: [Mention]) -> Text? {
  claim if succeeds and mentions.size > 0 and mentions[0].pin is some(id) { result == id }

  meanings.resolve(catalog, mentions).first()?.id
}

fn main() {
  catalog = Catalog.new([Entry { id: "copper", aliases: ["Copper"] }])
  Console.print(first_id(catalog, [Mention { text: "Copper" }]) else "unknown")
}
END

stet prove
