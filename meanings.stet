// Resolves a document's ambiguous mentions all at once, against a catalog of your own, preferring
// meanings that are related to each other, or whose cues are in a mention's context. A mention with
// too little evidence, or too little lead over its runner-up, stays unknown.
//
//     catalog = meanings.Catalog.new(entries)
//     mentions = [Mention { text: "Mercury" }, Mention { text: "Copper" }]
//     resolutions = meanings.resolve(catalog, mentions)

pub module

import ./bridge
import ./catalog as catalogs
import ./contests
import ./cues
import ./rules {
  could_have_stood, could_stand, has_full_evidence, has_no_close_call, has_other_candidate,
  has_right_cues, has_right_runner_up, is_against_cues, is_candidate, is_fair, is_repeat, is_within,
  lead_in, lead_of, shows, winner,
}
import ./verdicts
import ./winners { find_winners }

pub type Entry = catalogs.Entry
pub type Catalog = catalogs.Catalog
pub type DuplicateId = catalogs.DuplicateId
pub type Evidence = catalogs.Evidence

pub type Mention = contests.Mention
pub type BadPin = contests.BadPin
pub type PinProblem = contests.PinProblem

pub type Resolution = verdicts.Resolution
pub type Supporter = verdicts.Supporter
pub type FoundCue = cues.FoundCue
pub type RunnerUp = verdicts.RunnerUp

// One shared link is enough for this, if at most 100 entries have it.
pub const default_required_evidence: Evidence = 0.01

// Returns a resolution for each mention, in the same order. They're frozen so that the repeats of a
// name can share one. If a lead is required, a winner that's less than that much ahead of its
// runner-up, either when that's removed or at the end, is a close call, and stays unknown.
pub fn resolve(
  catalog: Catalog,
  mentions: [Mention],
  required_evidence: Evidence = default_required_evidence,
  required_lead: Evidence? = none,
) -> List<Frozen<Resolution>> fails BadPin {
  // --- The answers ---

  claim terminates

  // Only a pin that can't be kept fails the call.
  claim fails == any mention in mentions {
    mention.pin is some(id) and not catalog.has_alias(id, mention.text)
  }

  claim if succeeds { result.size == mentions.size }

  // A mention resolves only to an entry that carries its alias.
  claim if succeeds {
    every at, mention in mentions {
      if result[at].id is some(id) { catalog.has_alias(id, mention.text) }
    }
  }

  // An unpinned mention never resolves to an entry whose kinds leave out the expected one.
  claim if succeeds {
    every at, mention in mentions {
      if mention.pin is none and result[at].id is some(id) { catalog.fits_kind(id, mention.kind) }
    }
  }

  // A pinned choice never changes.
  claim if succeeds {
    every at, mention in mentions { mention.pin is none or result[at].id == mention.pin }
  }

  // Repeats get the same answer.
  claim if succeeds {
    every at, mention in mentions {
      every other in 0..at {
        if is_repeat(mention, mentions[other]) { result[at].value == result[other].value }
      }
    }
  }

  // --- The winners ---

  // The winners and runners-up are found without regard to the required evidence or lead.
  claim if succeeds {
    found = find_winners(catalog, mentions)
    every at, resolution in result { shows(catalog, resolution.value, found.outcome_at(at)) }
  }

  // The runner-up is another of the mention's candidates, and there's one if the winner had a
  // rival.
  claim if succeeds {
    every at, mention in mentions { has_right_runner_up(catalog, mention, result[at].value) }
  }

  // A winner below the required evidence is unknown, however few rivals it had, unless it's pinned.
  claim if succeeds {
    every at, mention in mentions {
      if mention.pin is none and result[at].evidence < required_evidence { result[at].id is none }
    }
  }

  // A mention with a candidate has either an id or a rejected winner.
  claim if succeeds {
    every at, mention in mentions {
      if result[at].id is none and result[at].rejected is none {
        result[at].value == Resolution {} and not has_other_candidate(catalog, mention, none)
      }
    }
  }

  // A rejected winner is one of the mention's candidates.
  claim if succeeds {
    every at, mention in mentions {
      if result[at].rejected is some(id) { is_candidate(catalog, id, mention) }
    }
  }

  // It leaves its mention unknown, and has too little evidence or is a close call.
  claim if succeeds {
    every resolution in result {
      if resolution.rejected is not none {
        resolution.id is none
          and (resolution.evidence < required_evidence or resolution.is_close_call)
      }
    }
  }

  // Winners that give each other enough evidence all resolve, if none is a close call. The other
  // claims would let them all be unknown, since then none of them would have any evidence.
  claim if succeeds {
    every group: List<Text?> {
      if could_stand(catalog, mentions, required_evidence, result, group)
          and has_no_close_call(result, group) {
        is_within(group, result.map(each => each.id))
      }
    }
  }

  // --- The required lead ---

  // A mention that resolves had the required lead over any runner-up, both when that was removed
  // and at the end.
  claim if succeeds and required_lead is some(lead) {
    found = find_winners(catalog, mentions)
    every at, resolution in result {
      if resolution.id is not none and resolution.runner_up is some(rival) {
        lead_of(found.outcome_at(at), resolution.evidence.units, rival.evidence.units) >= lead.units
      }
    }
  }

  // A close call is unknown, and had a rival. It had the required evidence and lacked a lead that
  // was required, in a group of winners from before any more were rejected.
  claim if succeeds {
    found = find_winners(catalog, mentions)
    every at, resolution in result {
      if resolution.is_close_call {
        resolution.rejected is not none
          and resolution.runner_up is not none
          and required_lead is some(lead)
          and any group: List<Text?> {
            could_have_stood(catalog, mentions, required_evidence, result, group)
              and lead_in(catalog, mentions, result, group, at, found.outcome_at(at)) is some(had)
              and had < lead.units
          }
      }
    }
  }

  // --- Rivals ---

  // Rival candidates for one mention never support each other.
  claim if succeeds {
    every at, resolution in result {
      every supporter in resolution.supporters {
        supporter.id == (resolution.id else resolution.rejected)
          or not catalog.has_alias(supporter.id, mentions[at].text)
      }
    }
  }

  // Nor is the winner a rival meaning of the supporter's name, and repeating a name adds nothing.
  claim if succeeds {
    every at, resolution in result {
      every supporter in resolution.supporters { is_fair(catalog, mentions, result, at, supporter) }
    }
  }

  // An entry never supports itself against the cues of either mention.
  claim if succeeds {
    every at, resolution in result {
      every supporter in resolution.supporters {
        if supporter.id == winner(resolution.value) {
          not is_against_cues(catalog, mentions, supporter.id, mentions[at])
            and supporter.mention < mentions.size
            and not is_against_cues(catalog, mentions, supporter.id, mentions[supporter.mention])
        }
      }
    }
  }

  // --- The evidence ---

  // The evidence comes from nothing but the cues, and the choices that were made for other
  // mentions.
  claim if succeeds {
    every at, resolution in result {
      resolution.evidence
          == resolution.supporters.sum(supporter => supporter.strength)
            + resolution.cues.sum(cue => cue.worth)
        and every supporter in resolution.supporters {
          supporter.mention != at
            and supporter.mention < result.size
            and result[supporter.mention].id == supporter.id
        }
    }
  }

  // A supporter's strength is its relatedness to the winner. None is listed twice, and the
  // strongest comes first.
  claim if succeeds {
    every resolution in result {
      resolution.supporters.all_distinct(supporter => supporter.id)
        and resolution.supporters.sorted((a, b) => a.strength > b.strength)
        and every supporter in resolution.supporters {
          winner(resolution.value) is some(id)
            and supporter.strength > 0
            and supporter.strength.units == catalog.exact_relatedness(id, supporter.id)
        }
    }
  }

  // Each cue is the winner's, is really in the context that it points to, and counts once. None
  // that's found is left out.
  claim if succeeds {
    every at, mention in mentions { has_right_cues(catalog, mentions, mention, result[at].value) }
  }

  // No evidence is left out, for the winner or for the runner-up.
  claim if succeeds {
    every at, mention in mentions {
      has_full_evidence(catalog, mentions, result.map(each => each.id), mention, result[at].value)
    }
  }

  // --- The work itself, and the lemmas that prove those claims ---

  winners = find_winners(catalog, mentions)
  judged = verdicts.judge(winners.graph, winners.outcomes, required_evidence, required_lead)
  spec reported = judged

  // These are moved, since their supporters may be most of the memory that a call uses.
  var resolutions = List<Frozen<Resolution>>()
  for each in take judged { resolutions.push(Frozen.of(each)) }
  answers = winners.contest_by_mention.map(contest => resolutions[contest])

  spec run = bridge.Run {
    graph: winners.graph,
    mentions,
    required: required_evidence,
    lead: required_lead,
    contest_by_mention: winners.contest_by_mention,
    outcomes: winners.outcomes,
    verdicts: reported,
    answers,
  }

  // Without these three steps, their claims take a long search.
  proof bridge.rejected_are_candidates(run)
  proof bridge.strengths_are_relatedness(run)
  proof bridge.supporters_are_not_rivals(run)

  proof bridge.runners_up_are_right(run)
  proof bridge.supporters_are_choices(run)
  proof bridge.evidence_is_full(run)
  proof bridge.cues_are_right(run)
  proof bridge.groups_are_kept(run)
  proof bridge.leads_are_kept(run)
  proof bridge.close_calls_were_close(run)
  answers
}
