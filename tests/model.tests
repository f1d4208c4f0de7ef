// A slow, plain version of the rules, which works everything out afresh at each step. It calls
// none of the package's code, and expects text that's in lower case, with single spaces between
// its words and no punctuation.

import meanings { Entry, Evidence, FoundCue, Mention, Resolution, RunnerUp, Supporter }

// An entry as a meaning of the mention at this position.
data Pick { at: Size, entry: Entry }

// A pick that lost, and the picks that were running just before.
data Removal { loser: Pick, running: List<Pick> }

type Model { entries: [Entry], mentions: [Mention] }

pub fn expected(
  entries: [Entry],
  mentions: [Mention],
  required: Evidence,
  lead: Evidence? = none,
) -> List<Resolution> {
  model = Model { entries, mentions }
  (running, removed) = model.eliminate()
  var chosen = copy running, close = List<Pick>()
  loop {
    strong = chosen.filter(pick => {
      mentions[pick.at].pin is not none or model.evidence(pick, chosen) >= required
    })

    if strong.size < chosen.size {
      chosen = strong
      continue
    }

    least = lead else break
    narrow = chosen.filter(pick => {
      rival = runner_up(pick, removed) else return false
      model.evidence(pick, chosen) - model.evidence(rival, chosen) < least
        or (model.lead_at_removal(pick, removed) is some(had) and had < least)
    })

    if narrow.is_empty() { break }
    chosen.retain(pick => not narrow.has(pick))
    close.extend(narrow)
  }

  mentions.map(mention => {
    winner = running.first_where(pick => is_repeat(mentions[pick.at], mention))
      else return Resolution {}
    Resolution {
      id: if chosen.has(winner) { winner.entry.id } else { none },
      rejected: if chosen.has(winner) { none } else { winner.entry.id },
      evidence: model.evidence(winner, chosen),
      supporters: model.supporters(winner, chosen),
      cues: model.cues(winner),
      runner_up: runner_up(winner, removed)
        .map(pick => RunnerUp { id: pick.entry.id, evidence: model.evidence(pick, chosen) }),
      is_close_call: close.has(winner),
    }
  })
}

// For each mention, the lead that its winner had when its runner-up was removed.
pub fn leads_at_removal(entries: [Entry], mentions: [Mention]) -> List<Evidence?> {
  model = Model { entries, mentions }
  (running, removed) = model.eliminate()
  mentions.map(mention => {
    winner = try running.first_where(pick => is_repeat(mentions[pick.at], mention))
    model.lead_at_removal(winner, removed)
  })
}

// Returns the winners, and the removals in order.
fn Model.eliminate(self) -> (List<Pick>, List<Removal>) {
  var running = List<Pick>(), removed = List<Removal>()
  for at, mention in @mentions {
    if @mentions.find_where(other => is_repeat(other, mention)) == at {
      running.extend(@candidates(at).map(entry => Pick { at, entry }))
    }
  }

  while @weakest(running) is some(loser) {
    removed.push(Removal { loser, running })
    running.retain(pick => pick != loser)
  }

  (running, removed)
}

fn runner_up(winner: Pick, removed: [Removal]) -> Pick? {
  removed.last_where(removal => removal.loser.at == winner.at)?.loser
}

fn Model.lead_at_removal(self, winner: Pick, removed: [Removal]) -> Evidence? {
  last = try removed.last_where(removal => removal.loser.at == winner.at)
  @support(winner, last.running) - @support(last.loser, last.running)
}

fn is_repeat(a: Mention, b: Mention) -> Bool {
  a.text == b.text and a.pin == b.pin and (a.pin is not none or a.kind == b.kind)
}

fn Model.candidates(self, at: Size) -> List<Entry> {
  mention = @mentions[at]
  @entries.filter(entry => {
    if not entry.aliases.has(mention.text) { return false }
    if mention.pin is some(id) { return entry.id == id }
    kind = mention.kind else return true
    entry.kinds.has(kind) or entry.kinds.is_empty()
  })
}

fn Model.has_link(self, entry: Entry, link: Text) -> Bool {
  entry.id == link
    or entry.links.has(link)
    or @entries.any(other => other.id == link and other.links.has(entry.id))
}

fn Model.relatedness(self, a: Entry, b: Entry) -> Evidence {
  links = Set.of(@entries.flat_map(entry => entry.links + [entry.id])).keys()
  links
    .filter(link => @has_link(a, link) and @has_link(b, link))
    .sum(link => Evidence.units(1_000_000 / @entries.count(entry => @has_link(entry, link))))
}

fn Model.may_support(self, giver: Pick, receiver: Pick) -> Bool {
  (here, there) = (@mentions[receiver.at], @mentions[giver.at])
  if giver.at == receiver.at
      or (here.text == there.text and here.pin is none and there.pin is none) {
    false
  } else if giver.entry == receiver.entry {
    @candidates(giver.at).count(entry => @candidates(receiver.at).has(entry)) == 1
      and not @is_against_cues(giver)
      and not @is_against_cues(receiver)
  } else {
    not [giver.at, receiver.at].any(at => {
      giver.entry.aliases.has(@mentions[at].text) and receiver.entry.aliases.has(@mentions[at].text)
    })
  }
}

fn Model.is_against_cues(self, pick: Pick) -> Bool {
  @candidates(pick.at).any(entry => @from_cues(Pick { at: pick.at, entry }) > @from_cues(pick))
}

fn Model.strength(self, giver: Pick, receiver: Pick) -> Evidence {
  if @may_support(giver, receiver) { @relatedness(giver.entry, receiver.entry) } else { 0 }
}

// The entry that the mention at this position puts forward for the receiver.
fn Model.put_forward(self, at: Size, receiver: Pick, running: [Pick]) -> Entry? {
  running
    .filter(giver => giver.at == at and @may_support(giver, receiver))
    .map(giver => giver.entry)
    .min_by(entry => (-@relatedness(entry, receiver.entry), -entry.popularity, entry.id))
}

fn has_words(text: Str, cue: Str) -> Bool { " {text} ".contains(" {cue} ") }

fn Model.cues(self, pick: Pick) -> List<FoundCue> {
  here = @mentions[pick.at]
  var found = List<FoundCue>()
  for text in Set.of(pick.entry.cues) {
    if text == "" or has_words(here.text, text) { continue }
    mention = @mentions.find_where(there => {
      is_repeat(here, there) and there.context is some(context) and has_words(context, text)
    }) else continue

    worth = Evidence.units(1_000_000 / @entries.count(entry => entry.cues.has(text)))
    found.push(FoundCue { text, worth, mention })
  }

  found.sorted_by(cue => (-cue.worth, cue.text))
}

fn Model.from_cues(self, pick: Pick) -> Evidence { @cues(pick).sum(cue => cue.worth) }

fn Model.support(self, pick: Pick, running: [Pick]) -> Evidence {
  var entries = List<Entry>()
  for at in 0..@mentions.size {
    if @put_forward(at, pick, running) is some(entry) { entries.push_unique(entry) }
  }

  entries.sum(entry => @relatedness(entry, pick.entry)) + @from_cues(pick)
}

fn Model.score(self, pick: Pick, running: [Pick]) -> Evidence {
  support = @support(pick, running)
  most = @candidates(pick.at).map(entry => entry.popularity).max() else panic("it's a candidate")
  support * if most == 0 { 2000 } else { 1000 + Int(1000 * i128(pick.entry.popularity) / most) }
}

fn Model.weakest(self, running: [Pick]) -> Pick? {
  running.filter(pick => running.count(other => other.at == pick.at) > 1).max_by(pick => {
    mention = @mentions[pick.at]
    place = (mention.text, mention.kind is not none, mention.kind else "")
    (-@score(pick, running), -pick.entry.popularity, pick.entry.id, place)
  })
}

fn Model.supporters(self, pick: Pick, chosen: [Pick]) -> List<Supporter> {
  var supporters = List<Supporter>()
  for other in chosen {
    strength = @strength(other, pick)
    if strength > 0 and not supporters.any(known => known.id == other.entry.id) {
      supporters.push(Supporter { id: other.entry.id, mention: other.at, strength })
    }
  }

  supporters.sorted_by(supporter => (-supporter.strength, supporter.id))
}

fn Model.evidence(self, pick: Pick, chosen: [Pick]) -> Evidence {
  @supporters(pick, chosen).sum(supporter => supporter.strength) + @from_cues(pick)
}
