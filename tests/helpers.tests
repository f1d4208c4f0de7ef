// What the tests of the package's public calls share.

import meanings { Catalog, Entry, Evidence, FoundCue, Mention, Resolution, RunnerUp, Supporter }

// Mercury's three meanings, with kinds and cues, and a neighbor for two of them.
pub fn mercury_entries() -> List<Entry> {
  [
    Entry {
      id: "planet",
      aliases: ["Mercury"],
      links: ["planets"],
      kinds: ["place"],
      cues: ["orbit", "crater", "Solar System"],
    },
    Entry {
      id: "element",
      aliases: ["Mercury"],
      links: ["metals"],
      kinds: ["thing"],
      cues: ["boiling point", "thermometer", "mercury"],
    },
    Entry {
      id: "freddie",
      aliases: ["Mercury"],
      links: ["music"],
      kinds: ["person"],
      cues: ["singer", "?!"],
    },
    Entry {
      id: "venus",
      aliases: ["Venus"],
      links: ["planets"],
      kinds: ["place"],
      cues: ["orbit", "Orbit."],
    },
    Entry { id: "copper", aliases: ["Copper"], links: ["metals"] },
  ]
}

pub fn answers(
  entries: [Entry],
  mentions: [Mention],
  required: Evidence = meanings.default_required_evidence,
  lead: Evidence? = none,
) -> List<Resolution> {
  meanings.resolve(Catalog.new(entries), mentions, required, lead).map(each => each.value)
}

// Returns each answer's id, or "?" if it's unknown, and its evidence.
pub fn figures(resolutions: [Resolution]) -> List<(Text, Evidence)> {
  resolutions.map(each => (each.id else "?", each.evidence))
}

pub fn mercury(context: Str) -> Mention { Mention { text: "Mercury", context } }

pub fn cue(text: Str, worth: Evidence, mention: Size) -> FoundCue {
  FoundCue { text, worth, mention }
}

pub fn rival(id: Str, evidence: Evidence) -> RunnerUp { RunnerUp { id, evidence } }
pub fn half_from(id: Str, mention: Size) -> Supporter { Supporter { id, mention, strength: 0.5 } }
