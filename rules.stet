// Defines the terms that resolve's claims use. They speak only of mentions and ids, as a user
// would.

import ./catalog { Catalog, EntryIndex, Evidence }
import ./contests { Mention }
import ./cues { FoundCue, are_in_order, is_found }
import ./elimination { Outcome }
import ./spelling { normalize }
import ./verdicts { Resolution, Supporter }

// The candidate that outlasted its rivals, whether or not it had enough evidence.
pub spec fn winner(resolution: Resolution) -> Text? { resolution.id else resolution.rejected }

// Whether the entry has the mention's alias, and no pin or kind rules it out.
pub spec fn is_candidate(catalog: Catalog, id: Text, mention: Mention) -> Bool {
  catalog.has_alias(id, mention.text)
    and if mention.pin is some(pin) { pin == id } else { catalog.fits_kind(id, mention.kind) }
}

// Whether the mention has a candidate other than this one.
pub spec fn has_other_candidate(catalog: Catalog, mention: Mention, id: Text?) -> Bool {
  any record in catalog.records {
    record.id != id and is_candidate(catalog, record.id, mention)
  }
}

// Whether the runner-up is another of the mention's candidates, and there's one if the winner had a
// rival.
pub spec fn has_right_runner_up(
  catalog: Catalog,
  mention: Mention,
  resolution: Resolution,
) -> Bool {
  opaque

  if resolution.runner_up is some(rival) {
    is_candidate(catalog, rival.id, mention) and rival.id != winner(resolution)
  } else {
    not has_other_candidate(catalog, mention, winner(resolution))
  }
}

pub spec fn is_repeat(mention: Mention, other: Mention) -> Bool {
  normalize(mention.text) == normalize(other.text)
    and mention.pin == other.pin
    and (mention.pin is not none or mention.kind == other.kind)
}

// Whether the entry `giver`, as the meaning of `there`, may support `id` as the meaning of `here`.
// Mentions with the same name and pin never support each other, whatever their kinds.
pub spec fn may_support(
  catalog: Catalog,
  mentions: [Mention],
  giver: Text,
  there: Mention,
  id: Text,
  here: Mention,
) -> Bool {
  opaque

  (normalize(here.text) != normalize(there.text) or here.pin != there.pin)
    and if giver == id {
      not is_against_cues(catalog, mentions, id, here)
        and not is_against_cues(catalog, mentions, id, there)
        and every record in catalog.records {
          record.id == id
            or not (is_candidate(catalog, record.id, here)
              and is_candidate(catalog, record.id, there))
        }
    } else {
      not catalog.has_alias(giver, here.text) and not catalog.has_alias(id, there.text)
    }
}

// Whether the supporter is the choice of a mention that may support the winner at this position.
pub spec fn is_fair(
  catalog: Catalog,
  mentions: [Mention],
  answers: [Frozen<Resolution>],
  at: Int,
  supporter: Supporter,
) -> Bool {
  answers.size == mentions.size
    and 0 <= at < mentions.size
    and supporter.mention < mentions.size
    and answers[supporter.mention].id == supporter.id
    and winner(answers[at].value) is some(id)
    and may_support(catalog, mentions, supporter.id, mentions[supporter.mention], id, mentions[at])
}

// The evidence for `id` as the meaning of `here`, in millionths, if the mentions mean `choices`.
pub spec fn evidence_from(
  catalog: Catalog,
  mentions: [Mention],
  choices: [Text?],
  id: Text,
  here: Mention,
) -> Int {
  opaque

  evidence_from_cues(catalog, mentions, id, here) + range_list(0, catalog.records.size)
    .sum(entry => share_from(catalog, mentions, choices, entry, id, here))
}

// The total worth of the entry's cues that are found for this mention, in millionths.
pub spec fn evidence_from_cues(
  catalog: Catalog,
  mentions: [Mention],
  id: Text,
  here: Mention,
) -> Int {
  opaque

  catalog.cues_of(id)
    .sum(cue => if is_found_for(mentions, here, cue) { catalog.exact_cue_worth(cue) } else { 0 })
}

// Whether the entry is one of the mention's candidates, and another's found cues total more.
pub spec fn is_against_cues(
  catalog: Catalog,
  mentions: [Mention],
  id: Text,
  here: Mention,
) -> Bool {
  opaque

  is_candidate(catalog, id, here) and any record in catalog.records {
    is_candidate(catalog, record.id, here)
      and evidence_from_cues(catalog, mentions, record.id, here)
        > evidence_from_cues(catalog, mentions, id, here)
  }
}

// Whether the cue is found in the context of this mention, or of one of its repeats.
pub spec fn is_found_for(mentions: [Mention], here: Mention, cue: Text) -> Bool {
  any there in mentions { is_repeat(here, there) and is_found(cue, there) }
}

// Whether the resolution lists just the cues of its winner that are found, once each and in order.
pub spec fn has_right_cues(
  catalog: Catalog,
  mentions: [Mention],
  here: Mention,
  resolution: Resolution,
) -> Bool {
  opaque

  id = winner(resolution) else return resolution.cues.is_empty()
  are_in_order(resolution.cues)
    and (every cue in resolution.cues {
      catalog.cues_of(id).has(cue.text)
        and cue.worth.units == catalog.exact_cue_worth(cue.text)
        and points_to_first(mentions, here, cue)
    })
    and every text in catalog.cues_of(id) {
      if is_found_for(mentions, here, text) {
        any cue in resolution.cues { cue.text == text }
      }
    }
}

// Whether the cue is in the context that it points to, which is the first among the repeats.
pub spec fn points_to_first(mentions: [Mention], here: Mention, cue: FoundCue) -> Bool {
  cue.mention < mentions.size
    and is_repeat(here, mentions[cue.mention])
    and is_found(cue.text, mentions[cue.mention])
    and every earlier in 0..cue.mention {
      not (is_repeat(here, mentions[earlier]) and is_found(cue.text, mentions[earlier]))
    }
}

// An entry's relatedness to `id`, if it's the choice of any mention that may give support.
pub spec fn share_from(
  catalog: Catalog,
  mentions: [Mention],
  choices: [Text?],
  entry: Int,
  id: Text,
  here: Mention,
) -> Int {
  giver = catalog.records.get(entry)?.id else return 0
  is_giving = any at, there in mentions {
    at < choices.size
      and choices[at] == giver
      and may_support(catalog, mentions, giver, there, id, here)
  }

  if is_giving { catalog.exact_relatedness(id, giver) else 0 } else { 0 }
}

// Whether the winner's evidence and the runner-up's are all that these choices give them.
pub spec fn has_full_evidence(
  catalog: Catalog,
  mentions: [Mention],
  choices: [Text?],
  here: Mention,
  resolution: Resolution,
) -> Bool {
  opaque

  (if winner(resolution) is some(id) {
    resolution.evidence.units == evidence_from(catalog, mentions, choices, id, here)
  })
    and if resolution.runner_up is some(rival) {
      rival.evidence.units == evidence_from(catalog, mentions, choices, rival.id, here)
    }
}

// Whether `group` has just some of the winners, each of which is pinned or gets the required
// evidence from its cues and the rest of the group.
pub spec fn could_stand(
  catalog: Catalog,
  mentions: [Mention],
  required: Evidence,
  answers: [Frozen<Resolution>],
  group: [Text?],
) -> Bool {
  opaque

  group.size == mentions.size and answers.size == mentions.size and every at, mention in mentions {
    if group[at] is some(id) {
      winner(answers[at].value) == id
        and (mention.pin is not none
          or evidence_from(catalog, mentions, group, id, mention) >= required.units)
    }
  }
}

// Whether none of the group's mentions is a close call.
pub spec fn has_no_close_call(answers: [Frozen<Resolution>], group: [Text?]) -> Bool {
  group.size == answers.size
    and every at, id in group { id is none or not answers[at].is_close_call }
}

// Whether the group could stand, and has all the final choices.
pub spec fn could_have_stood(
  catalog: Catalog,
  mentions: [Mention],
  required: Evidence,
  answers: [Frozen<Resolution>],
  group: [Text?],
) -> Bool {
  could_stand(catalog, mentions, required, answers, group)
    and is_within(answers.map(each => each.id), group)
}

// A winner's lead over its runner-up, in millionths. It's measured when that's removed, and again
// by the evidence that each has, and the smaller figure counts.
pub spec fn lead_of(outcome: Outcome, evidence: Int, rival_evidence: Int) -> Int {
  min(outcome.lead_at_removal.units, evidence - rival_evidence)
}

// The lead of the winner at this position, if it's in the group and gets its evidence from that.
pub spec fn lead_in(
  catalog: Catalog,
  mentions: [Mention],
  answers: [Frozen<Resolution>],
  group: [Text?],
  at: Int,
  outcome: Outcome,
) -> Int? {
  here = try mentions.get(at)
  id = try try group.get(at)
  rival = try answers.get(at)?.runner_up
  lead_of(
    outcome,
    evidence_from(catalog, mentions, group, id, here),
    evidence_from(catalog, mentions, group, rival.id, here),
  )
}

// Whether each choice in the group is also one of these.
pub spec fn is_within(group: [Text?], choices: [Text?]) -> Bool {
  group.size == choices.size and every at, id in group { id is none or id == choices[at] }
}

// Whether the resolution has the outcome's winner and runner-up.
pub spec fn shows(catalog: Catalog, resolution: Resolution, outcome: Outcome) -> Bool {
  winner(resolution) == id_of(catalog, outcome.winner)
    and resolution.runner_up?.id == id_of(catalog, outcome.runner_up)
}

spec fn id_of(catalog: Catalog, entry: EntryIndex?) -> Text? { catalog.records.get(try entry)?.id }
