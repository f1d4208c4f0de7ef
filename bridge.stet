// Lemmas that carry what's proved of contests over to mentions, in the terms of rules.stet.

import ./catalog { Evidence }
import ./contests { ContestIndex, Mention, is_gathered }
import ./elimination { Outcome, are_outcomes_of }
import ./pledges { is_among }
import ./rules { is_candidate, is_fair, is_repeat, may_support }
import ./support { Candidate, Graph }
import ./verdicts { Resolution, Supporter, are_verdicts, choices_in, stands_for }

// All that one call of resolve works out. `homes` has each mention's contest.
pub spec data Run {
  graph: Graph,
  mentions: List<Mention>,
  required: Evidence,
  homes: List<ContestIndex>,
  outcomes: List<Outcome>,
  verdicts: List<Resolution>,
  answers: List<Frozen<Resolution>>,
}

pub spec fn Run.is_valid(self) -> Bool {
  @has_contests()
    and are_outcomes_of(@outcomes, @graph.contests)
    and are_verdicts(@graph, @outcomes, @required, @verdicts)
    and @answers.size == @mentions.size
    and every at, answer in @answers { answer.value == @verdicts[@homes[at]] }
}

spec fn Run.has_contests(self) -> Bool {
  is_gathered(@graph.catalog, @mentions, @graph.contests, @homes)
    and @graph.contests.all_distinct(contest => (contest.name, contest.pin))
}

proof fn candidates_agree(run: Run, at: Int) {
  require run.has_contests(), 0 <= at < run.mentions.size
  claim every entry, record in run.graph.catalog.records {
    is_candidate(run.graph.catalog, record.id, run.mentions[at])
      == run.graph.contests[run.homes[at]].candidates.has(entry)
  }
}

// The two definitions of who may give support agree.
proof fn support_agrees(run: Run, there: Int, giver: Candidate, here: Int, receiver: Candidate) {
  spec catalog = run.graph.catalog

  require run.has_contests(), 0 <= there < run.mentions.size, 0 <= here < run.mentions.size
  require giver.contest == run.homes[there], giver.entry < catalog.records.size
  require receiver.contest == run.homes[here], receiver.entry < catalog.records.size

  claim run.graph.is_allowed(giver, receiver) == may_support(
    catalog,
    catalog.records[giver.entry].id,
    run.mentions[there],
    catalog.records[receiver.entry].id,
    run.mentions[here],
  )

  candidates_agree(run, here)
  candidates_agree(run, there)
  prove is_repeat(run.mentions[here], run.mentions[there]) == (giver.contest == receiver.contest)
}

pub proof fn supporters_are_choices(run: Run) {
  require run.is_valid()
  claim every at, answer in run.answers {
    every supporter in answer.supporters {
      is_fair(run.graph.catalog, run.mentions, run.answers, at, supporter)
    }
  } by {
    supporter_is_choice(run, at, supporter)
  }
}

pub proof fn supporters_are_not_rivals(run: Run) {
  require run.is_valid()
  claim every at, answer in run.answers {
    every supporter in answer.supporters {
      supporter.id == (answer.id else answer.rejected)
        or not run.graph.catalog.has_alias(supporter.id, run.mentions[at].text)
    }
  } by {
    supporter_is_choice(run, at, supporter)
  }
}

proof fn supporter_is_choice(run: Run, at: Int, supporter: Supporter) {
  require run.is_valid(), 0 <= at < run.mentions.size, run.answers[at].supporters.has(supporter)
  claim is_fair(run.graph.catalog, run.mentions, run.answers, at, supporter)

  if run.outcomes[run.homes[at]].winner is some(entry) {
    receiver = Candidate { contest: run.homes[at], entry }
    choices = choices_in(run.outcomes, run.verdicts)
    found = run.graph.candidates.first_where(giver => {
      stands_for(run.graph, supporter, giver)
        and is_among(giver, choices)
        and run.graph.is_allowed(giver, receiver)
    })

    prove found is not none
    if found is some(giver) {
      support_agrees(run, supporter.mention, giver, at, receiver)
      prove run.verdicts[giver.contest].id == supporter.id
    }
  }
}
