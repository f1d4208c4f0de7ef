// Lemmas that carry what's proved of contests over to mentions, in the terms of rules.stet.

import ./candidates { Candidate, is_running }
import ./catalog { Catalog, EntryIndex, Evidence }
import ./close_calls { contenders, fell_short, is_short_in }
import ./contests { ContestIndex, Mention }
import ./cues { Sightings, are_listed, exact_found_worth, is_first_in }
import ./elimination { Outcome, are_outcomes_of }
import ./evidence { evidence_for, is_among, is_part_of, share }
import ./rules {
  could_stand, evidence_from, has_full_evidence, is_candidate, is_fair, is_repeat, is_within,
  may_support, share_from, evidence_from_cues, has_right_cues, is_found_for, points_to_first,
  has_no_close_call, has_right_runner_up, is_against_cues, could_have_stood, lead_in, lead_of,
  winner,
}
import ./support { Graph }
import ./verdicts { Resolution, Supporter, are_verdicts, choices_in, has_id, stands_for }
import ./weak_winners { can_stand, stand_together }
import ./winners { is_graph_of }

// All that one call of resolve works out.
pub spec data Run {
  graph: Graph,
  mentions: List<Mention>,
  required: Evidence,
  lead: Evidence?,
  contest_by_mention: List<ContestIndex>,
  outcomes: List<Outcome>,
  verdicts: List<Resolution>,
  answers: List<Frozen<Resolution>>,
}

pub spec fn Run.is_valid(self) -> Bool {
  @has_contests()
    and are_outcomes_of(@outcomes, @graph.contests)
    and are_verdicts(@graph, @outcomes, @required, @lead, @verdicts)
    and @answers.size == @mentions.size <= Size.max_items()
    and every at, answer in @answers { answer.value == @verdicts[@contest_by_mention[at]] }
}

spec fn Run.has_contests(self) -> Bool { is_graph_of(@graph, @mentions, @contest_by_mention) }

proof fn candidates_agree(run: Run, at: Int) {
  require run.has_contests(), 0 <= at < run.mentions.size
  claim every entry, record in run.graph.catalog.records {
    is_candidate(run.graph.catalog, record.id, run.mentions[at])
      == run.graph.contests[run.contest_by_mention[at]].candidates.has(entry)
  }
}

// The two definitions of a candidate that goes against the cues agree.
proof fn outweighing_agrees(run: Run, at: Int, candidate: Candidate) {
  spec catalog = run.graph.catalog

  require run.has_contests(), 0 <= at < run.mentions.size
  require candidate.contest == run.contest_by_mention[at], candidate.entry < catalog.records.size

  claim run.graph.is_against_cues(candidate)
    == is_against_cues(catalog, run.mentions, catalog.records[candidate.entry].id, run.mentions[at])

  candidates_agree(run, at)
  prove every entry in run.graph.contests[candidate.contest].candidates {
    exact_found_worth(catalog, entry, run.graph.sightings[candidate.contest])
      == evidence_from_cues(catalog, run.mentions, catalog.records[entry].id, run.mentions[at])
  } by {
    cues_agree(run, at, Candidate { contest: candidate.contest, entry })
  }
}

// The two definitions of who may give support agree.
proof fn support_agrees(run: Run, there: Int, giver: Candidate, here: Int, receiver: Candidate) {
  spec catalog = run.graph.catalog

  require run.has_contests(), 0 <= there < run.mentions.size, 0 <= here < run.mentions.size
  require giver.contest == run.contest_by_mention[there], giver.entry < catalog.records.size
  require receiver.contest == run.contest_by_mention[here], receiver.entry < catalog.records.size

  claim run.graph.is_allowed(giver, receiver) == may_support(
    catalog,
    run.mentions,
    catalog.records[giver.entry].id,
    run.mentions[there],
    catalog.records[receiver.entry].id,
    run.mentions[here],
  )

  candidates_agree(run, here)
  candidates_agree(run, there)
  outweighing_agrees(run, here, receiver)
  outweighing_agrees(run, there, giver)
  prove is_repeat(run.mentions[here], run.mentions[there]) == (giver.contest == receiver.contest)
}

pub proof fn rejected_are_candidates(run: Run) {
  require run.is_valid()
  claim every at, mention in run.mentions {
    if run.answers[at].rejected is some(id) { is_candidate(run.graph.catalog, id, mention) }
  } by {
    candidates_agree(run, at)
  }
}

pub proof fn runners_up_are_right(run: Run) {
  require run.is_valid()
  claim every at, mention in run.mentions {
    has_right_runner_up(run.graph.catalog, mention, run.answers[at].value)
  } by {
    candidates_agree(run, at)
  }
}

pub proof fn supporters_are_choices(run: Run) {
  require run.is_valid()
  claim every at, answer in run.answers {
    every supporter in answer.supporters {
      is_fair(run.graph.catalog, run.mentions, run.answers, at, supporter)
    }
  } by {
    supporter_is_choice(run, at, supporter)
  }
}

pub proof fn strengths_are_relatedness(run: Run) {
  require run.is_valid()
  claim every answer in run.answers {
    every supporter in answer.supporters {
      winner(answer.value) is some(id)
        and supporter.strength > 0
        and supporter.strength.units == run.graph.catalog.exact_relatedness(id, supporter.id)
    }
  }
}

pub proof fn supporters_are_not_rivals(run: Run) {
  require run.is_valid()
  claim every at, answer in run.answers {
    every supporter in answer.supporters {
      supporter.id == (answer.id else answer.rejected)
        or not run.graph.catalog.has_alias(supporter.id, run.mentions[at].text)
    }
  }
}

proof fn supporter_is_choice(run: Run, at: Int, supporter: Supporter) {
  require run.is_valid(), 0 <= at < run.mentions.size, run.answers[at].supporters.has(supporter)
  claim is_fair(run.graph.catalog, run.mentions, run.answers, at, supporter)

  if run.outcomes[run.contest_by_mention[at]].winner is some(entry) {
    receiver = Candidate { contest: run.contest_by_mention[at], entry }
    choices = choices_in(run.outcomes, run.verdicts)
    found = run.graph.candidates.first_where(giver => {
      stands_for(run.graph, supporter, giver)
        and is_among(giver, choices)
        and run.graph.is_allowed(giver, receiver)
    })

    prove found is not none
    if found is some(giver) { support_agrees(run, supporter.mention, giver, at, receiver) }
  }
}

// Whether these are the same choices, as ids for the mentions and as entries for the contests.
spec fn Run.are_same(self, ids: [Text?], entries: [EntryIndex?]) -> Bool {
  ids.size == @contest_by_mention.size
    and entries.size == @graph.contests.size
    and every at, contest in @contest_by_mention {
      contest < entries.size
        and if entries[contest] is some(entry) {
          @graph.contests[contest].candidates.has(entry) and has_id(@graph, entry, ids[at])
        } else {
          ids[at] is none
        }
    }
}

proof fn shares_agree(
  run: Run,
  ids: [Text?],
  entries: [EntryIndex?],
  here: Int,
  receiver: Candidate,
  entry: Int,
) {
  spec catalog = run.graph.catalog

  require run.has_contests(), run.are_same(ids, entries), 0 <= here < run.mentions.size
  require receiver.contest == run.contest_by_mention[here], receiver.entry < catalog.records.size
  require 0 <= entry < catalog.records.size

  spec id = catalog.records[receiver.entry].id
  claim share(run.graph, entry, receiver, entries)
    == share_from(catalog, run.mentions, ids, entry, id, run.mentions[here])

  giver_id = catalog.records[entry].id
  prove every there, contest in run.contest_by_mention {
    run.graph.is_allowed(Candidate { contest: contest, entry }, receiver)
      == may_support(catalog, run.mentions, giver_id, run.mentions[there], id, run.mentions[here])
  } by {
    support_agrees(run, there, Candidate { contest: contest, entry }, here, receiver)
  }
}

proof fn repeats_agree(run: Run, here: Int) {
  require run.has_contests(), 0 <= here < run.mentions.size
  claim every there, mention in run.mentions {
    is_repeat(run.mentions[here], mention)
      == (run.contest_by_mention[there] == run.contest_by_mention[here])
  }
}

// The two definitions of a candidate's found cues agree.
proof fn cues_agree(run: Run, here: Int, receiver: Candidate) {
  spec catalog = run.graph.catalog

  require run.has_contests(), 0 <= here < run.mentions.size
  require receiver.contest == run.contest_by_mention[here], is_running(receiver, run.graph.contests)

  spec record = catalog.records[receiver.entry]
  claim run.graph.exact_from_cues(receiver)
    == evidence_from_cues(catalog, run.mentions, record.id, run.mentions[here])

  repeats_agree(run, here)
  sightings = run.graph.sightings[receiver.contest]

  // These steps keep the search short, which matters since importers don't get saved proofs.
  prove every cue in record.cues {
    is_first_in(sightings.get(cue), cue, run.mentions, run.contest_by_mention, receiver.contest)
  }

  prove every cue in record.cues {
    sightings.has(cue) == is_found_for(run.mentions, run.mentions[here], cue)
  }

  worths_agree(catalog, run.mentions, run.mentions[here], receiver.entry, sightings)
}

proof fn worths_agree(
  catalog: Catalog,
  mentions: [Mention],
  here: Mention,
  entry: EntryIndex,
  sightings: Sightings,
) {
  require entry < catalog.records.size

  spec record = catalog.records[entry]

  require every cue in record.cues { sightings.has(cue) == is_found_for(mentions, here, cue) }

  claim exact_found_worth(catalog, entry, sightings)
    == evidence_from_cues(catalog, mentions, record.id, here)
}

pub proof fn cues_are_right(run: Run) {
  require run.is_valid()
  claim every at, mention in run.mentions {
    has_right_cues(run.graph.catalog, run.mentions, mention, run.answers[at].value)
  } by {
    cues_are_right_at(run, at)
  }
}

proof fn cues_are_right_at(run: Run, at: Int) {
  require run.is_valid(), 0 <= at < run.mentions.size
  claim has_right_cues(run.graph.catalog, run.mentions, run.mentions[at], run.answers[at].value)

  contest = run.contest_by_mention[at]
  if run.outcomes[contest].winner is some(entry) {
    listed_cues_are_right(run, at, entry, run.answers[at].value)
  }
}

proof fn listed_cues_are_right(run: Run, at: Int, entry: EntryIndex, resolution: Resolution) {
  spec catalog = run.graph.catalog

  require run.has_contests(), 0 <= at < run.mentions.size
  require run.graph.contests[run.contest_by_mention[at]].candidates.has(entry)

  spec record = catalog.records[entry]
  spec sightings = run.graph.sightings[run.contest_by_mention[at]]

  require winner(resolution) == record.id, are_listed(catalog, entry, sightings, resolution.cues)

  claim has_right_cues(catalog, run.mentions, run.mentions[at], resolution)

  repeats_agree(run, at)
  prove catalog.cues_of(record.id) == record.cues
  prove every cue in record.cues {
    is_first_in(
      sightings.get(cue),
      cue,
      run.mentions,
      run.contest_by_mention,
      run.contest_by_mention[at],
    )
  }

  prove every cue in resolution.cues { points_to_first(run.mentions, run.mentions[at], cue) }
  prove every cue in record.cues {
    if is_found_for(run.mentions, run.mentions[at], cue) { sightings.has(cue) }
  }
}

// The two definitions of evidence agree.
proof fn evidence_agrees(
  run: Run,
  ids: [Text?],
  entries: [EntryIndex?],
  here: Int,
  receiver: Candidate,
) {
  spec catalog = run.graph.catalog

  require run.has_contests(), run.are_same(ids, entries), 0 <= here < run.mentions.size
  require receiver.contest == run.contest_by_mention[here], is_running(receiver, run.graph.contests)

  spec id = catalog.records[receiver.entry].id
  claim evidence_for(run.graph, receiver, entries)
    == evidence_from(catalog, run.mentions, ids, id, run.mentions[here])

  cues_agree(run, here, receiver)
  prove every entry in 0..catalog.records.size {
    share(run.graph, entry, receiver, entries)
      == share_from(catalog, run.mentions, ids, entry, id, run.mentions[here])
  } by {
    shares_agree(run, ids, entries, here, receiver, entry)
  }
}

pub proof fn evidence_is_full(run: Run) {
  require run.is_valid()
  claim every at, mention in run.mentions {
    has_full_evidence(
      run.graph.catalog,
      run.mentions,
      run.answers.map(each => each.id),
      mention,
      run.answers[at].value,
    )
  } by {
    evidence_is_full_at(run, at)
  }
}

proof fn evidence_is_full_at(run: Run, at: Int) {
  require run.is_valid(), 0 <= at < run.mentions.size

  spec ids = run.answers.map(each => each.id)
  claim has_full_evidence(
    run.graph.catalog,
    run.mentions,
    ids,
    run.mentions[at],
    run.answers[at].value,
  )

  entries = choices_in(run.outcomes, run.verdicts)
  contest = run.contest_by_mention[at]
  if run.outcomes[contest].winner is some(entry) {
    evidence_agrees(run, ids, entries, at, Candidate { contest, entry })
  }

  if run.outcomes[contest].runner_up is some(entry) {
    evidence_agrees(run, ids, entries, at, Candidate { contest, entry })
  }
}

pub proof fn groups_are_kept(run: Run) {
  require run.is_valid()
  claim every group: List<Text?> {
    if could_stand(run.graph.catalog, run.mentions, run.required, run.answers, group)
        and has_no_close_call(run.answers, group) {
      is_within(group, run.answers.map(each => each.id))
    }
  } by {
    group_is_kept(run, group)
  }
}

// A group may have only some of a mention's repeats, so this first adds the others.
proof fn group_is_kept(run: Run, group: [Text?]) {
  spec catalog = run.graph.catalog

  require run.is_valid(), could_stand(catalog, run.mentions, run.required, run.answers, group)
  require has_no_close_call(run.answers, group)

  claim is_within(group, run.answers.map(each => each.id))

  entries = run.entries_of(group)
  ids = run.ids_of(entries)
  prove run.are_same(ids, entries) and is_within(group, ids)
  prove every at, id in group { id is none or run.can_stand_at(at, entries) } by {
    if group[at] is not none { member_stands(run, group, ids, entries, at) }
  }

  prove stand_together(run.graph, run.required, entries)
  prove is_part_of(
    entries,
    contenders(run.outcomes, run.verdicts.map(verdict => verdict.is_close_call)),
  )
  prove is_part_of(entries, choices_in(run.outcomes, run.verdicts))
}

proof fn member_stands(run: Run, group: [Text?], ids: [Text?], entries: [EntryIndex?], at: Int) {
  spec catalog = run.graph.catalog

  require run.has_contests(), could_stand(catalog, run.mentions, run.required, run.answers, group)
  require run.are_same(ids, entries), is_within(group, ids), 0 <= at < group.size
  require group[at] is not none

  claim run.can_stand_at(at, entries)

  if group[at] is some(id) and entries[run.contest_by_mention[at]] is some(entry) {
    evidence_agrees(run, ids, entries, at, Candidate { contest: run.contest_by_mention[at], entry })

    // These steps keep the search short, which matters since importers don't get saved proofs.
    prove catalog.records[entry].id == id
    more_choices_give_more(catalog, run.mentions, group, ids, id, run.mentions[at])

    // The mention is pinned just when its contest is.
    prove (run.graph.contests[run.contest_by_mention[at]].pin is none)
      == (run.mentions[at].pin is none)

    // Otherwise the group gives it enough.
    prove run.mentions[at].pin is not none
      or evidence_from(catalog, run.mentions, group, id, run.mentions[at]) >= run.required.units
  }
}

proof fn more_choices_give_more(
  catalog: Catalog,
  mentions: [Mention],
  fewer: [Text?],
  more: [Text?],
  id: Text,
  here: Mention,
) {
  require is_within(fewer, more)
  claim evidence_from(catalog, mentions, fewer, id, here)
    <= evidence_from(catalog, mentions, more, id, here)

  sum_le(
    range_list(0, catalog.records.size),
    giver => share_from(catalog, mentions, fewer, giver, id, here),
    giver => share_from(catalog, mentions, more, giver, id, here),
  )
}

spec fn Run.can_stand_at(self, at: Int, entries: [EntryIndex?]) -> Bool {
  @contest_by_mention.get(at) is some(contest)
    and contest < entries.size
    and entries[contest] is some(entry)
    and can_stand(@graph, Candidate { contest, entry }, @required, entries)
}

// The same choices, as ids for the mentions.
spec fn Run.ids_of(self, entries: [EntryIndex?]) -> [Text?] {
  @contest_by_mention.map(contest => if entries.get(contest) is some(some(entry)) {
    @graph.catalog.records.get(entry)?.id
  } else {
    none
  })
}

// The winners of the contests that have a mention in the group.
spec fn Run.entries_of(self, group: [Text?]) -> [EntryIndex?] {
  range_list(0, @outcomes.size).map(contest => {
    is_in_group = any at, each in @contest_by_mention {
      each == contest and at < group.size and group[at] is not none
    }

    if is_in_group { @outcomes.get(contest)?.winner } else { none }
  })
}

pub proof fn leads_are_kept(run: Run) {
  require run.is_valid()
  claim if run.lead is some(lead) {
    every at, answer in run.answers {
      if answer.id is not none and answer.runner_up is some(rival) {
        outcome = run.outcomes[run.contest_by_mention[at]]
        lead_of(outcome, answer.evidence.units, rival.evidence.units) >= lead.units
      }
    }
  }
}

spec fn Run.was_close(self, lead: Evidence, at: Int) -> Bool {
  contest = @contest_by_mention.get(at) else return false
  outcome = @outcomes.get(contest) else return false
  any group: List<Text?> {
    could_have_stood(@graph.catalog, @mentions, @required, @answers, group)
      and lead_in(@graph.catalog, @mentions, @answers, group, at, outcome) is some(had)
      and had < lead.units
  }
}

pub proof fn close_calls_were_close(run: Run) {
  require run.is_valid()
  claim every at, answer in run.answers {
    if answer.is_close_call {
      answer.rejected is not none
        and answer.runner_up is not none
        and run.lead is some(lead)
        and run.was_close(lead, at)
    }
  } by {
    if answer.is_close_call { close_call_was_close(run, at) }
  }
}

proof fn close_call_was_close(run: Run, at: Int) {
  require run.is_valid(), 0 <= at < run.mentions.size, run.answers[at].is_close_call
  claim run.answers[at].rejected is not none and run.answers[at].runner_up is not none
  claim run.lead is some(lead) and run.was_close(lead, at)

  choices = choices_in(run.outcomes, run.verdicts)
  if run.lead is some(lead) {
    prove fell_short(
      run.graph,
      run.outcomes,
      run.required,
      lead,
      choices,
      run.contest_by_mention[at],
    )
    prove every group: List<EntryIndex?> {
      if is_part_of(choices, group)
          and is_short_in(
            run.graph,
            run.outcomes,
            run.required,
            lead,
            group,
            run.contest_by_mention[at],
          ) {
        run.was_close(lead, at)
      }
    } by {
      group_shows_close_call(run, lead, group, at)
    }
  }
}

proof fn group_shows_close_call(run: Run, lead: Evidence, group: [EntryIndex?], at: Int) {
  require run.is_valid(), 0 <= at < run.mentions.size
  require is_part_of(choices_in(run.outcomes, run.verdicts), group)
  require is_short_in(
    run.graph,
    run.outcomes,
    run.required,
    lead,
    group,
    run.contest_by_mention[at],
  )

  claim run.was_close(lead, at)

  ids = run.ids_of(group)
  contest = run.contest_by_mention[at]
  group_could_stand(run, ids, group)
  prove is_within(run.answers.map(each => each.id), ids)
  if group[contest] is some(entry) and run.outcomes[contest].runner_up is some(rival) {
    evidence_agrees(run, ids, group, at, Candidate { contest, entry })
    evidence_agrees(run, ids, group, at, Candidate { contest, entry: rival })
  }
}

proof fn group_could_stand(run: Run, ids: [Text?], group: [EntryIndex?]) {
  spec catalog = run.graph.catalog

  require run.is_valid(), run.are_same(ids, group), stand_together(run.graph, run.required, group)
  require is_part_of(group, run.outcomes.map(outcome => outcome.winner))

  claim could_stand(catalog, run.mentions, run.required, run.answers, ids)

  prove every at, mention in run.mentions {
    if ids[at] is some(id) {
      mention.pin is not none
        or evidence_from(catalog, run.mentions, ids, id, mention) >= run.required.units
    }
  } by {
    if group[run.contest_by_mention[at]] is some(entry) {
      evidence_agrees(run, ids, group, at, Candidate { contest: run.contest_by_mention[at], entry })
    }
  }
}
