// The beam search. For each day in turn, it tries every tactic on each of the best drafts so far,
// and keeps the best of the results.
import ./academy { Academy }
import ./candidate { Candidate, Choice, are_successors, first_tries }
import ./draft { Agenda, Draft, Setting, Wishes }
import ./look_ahead { most_promising }
import ./plan { Step }
import ./planning_days { agenda_for, comes_next, ends_with_its_day, next_agenda }
import ./retries
import ./rules
import ./strategy { Strategy }

// Returns the best of the candidates, with the best first.
fn shortlist(
  setting: Setting,
  agenda: Agenda,
  take candidates: List<Candidate>,
  strategy: Strategy,
) -> List<Candidate> {
  proved require agenda.is_within(setting.academy) and ends_with_its_day(setting.academy, agenda)
  proved require every candidate in candidates { candidate.draft.has_planned(setting, agenda) }
  claim result.is_empty() == (old candidates).is_empty()
  claim every candidate in result {
    any given in old candidates { identical(given, candidate) }
  }

  // Putting off a visit can leave the score as it was, so it would slide along idle days until it's
  // too late. The draft whose latest visit ends sooner therefore comes first. On a day with lessons
  // that loses some good staggers, so it's up to the strategy then.
  is_prompt = strategy.is_always_prompt or agenda.first_lesson == agenda.end_lesson
  candidates.sort_by(candidate => {
    out_on = if is_prompt { candidate.draft.bays_free_on.last() else agenda.day } else { 0 }
    (candidate.draft.losses, candidate.cost, out_on)
  })

  // Different tactics often have the same outcome, and so the same score. Such copies would crowd
  // out the alternatives. But aircraft with the same minutes may not be equally needed.
  candidates.dedup_by(
    candidate => (candidate.draft.losses, candidate.cost.bits(), candidate.choice.first_in)
  )
  if strategy.look_ahead is some(look) {
    return most_promising(setting, candidates, agenda, look, strategy.width)
  }

  candidates.truncate(strategy.width)
  candidates
}

// Returns the candidates that make up the next beam, with the best first.
fn best_successors(
  setting: Setting,
  beam: [Draft],
  agenda: Agenda,
  strategy: Strategy,
) -> List<Candidate> {
  proved require agenda.is_within(setting.academy) and ends_with_its_day(setting.academy, agenda)
  proved require every draft in beam { draft.is_ready_for(setting, agenda) }
  claim are_successors(setting, beam, agenda, result)
  claim if beam.size > 0 { result.size > 0 }

  var candidates = first_tries(setting, beam, agenda, strategy)
  retries.put_priority_first(setting, beam, agenda, edit candidates)
  best = shortlist(setting, agenda, candidates, strategy)

  // The first tries stay in the running, since a move may use minutes that a later lesson needs.
  better = retries.improvements(setting, beam, agenda, best)
  if better.is_empty() { best } else { shortlist(setting, agenda, better + best, strategy) }
}

// The search only keeps its choices, and works out the steps once it knows which ones won.
data Round { agenda: Agenda, choices: List<Choice> }

// The rounds take up the lessons from the first one on, with no gap or overlap.
spec fn are_consecutive(academy: Academy, rounds: [Round]) -> Bool {
  every at, round in rounds {
    round.agenda.is_within(academy)
      and if at == 0 {
        round.agenda.first_lesson == 0
      } else {
        comes_next(rounds[at - 1].agenda, round.agenda)
      }
  }
}

// Each round has a best choice, and each choice's parent is in the round before.
spec fn can_be_traced(rounds: [Round]) -> Bool {
  every at, round in rounds {
    round.choices.size > 0
      and every choice in round.choices { at == 0 or choice.parent < rounds[at - 1].choices.size }
  }
}

fn best_steps(setting: Setting, rounds: [Round]) -> List<Step> {
  proved require are_consecutive(setting.academy, rounds) and can_be_traced(rounds)
  proved require rounds.last() is some(last)
    and last.agenda.end_lesson == setting.academy.lessons.size
  claim rules.is_valid(setting.academy, setting.matches, result)

  var winners = List<Choice>(), position = 0
  for round in reverse rounds {
    choice = round.choices[position]
    winners.push(choice)
    position = choice.parent
  }

  winners.reverse()
  var draft = Draft(setting.academy), steps = List<Step>()
  for at, round in rounds {
    invariant draft.steps == steps
    invariant if at < rounds.size {
      draft.is_ready_for(setting, rounds[at].agenda)
    } else {
      draft.has_planned(setting, rounds[at - 1].agenda)
    }

    Choice { tactic, first_in, .. } = winners[at]
    steps.append(draft.plan_day(setting, round.agenda, tactic, Wishes { first_in }))
  }

  steps
}

pub fn beam_search(setting: Setting, strategy: Strategy) -> List<Step> {
  claim never panics
  claim terminates
  claim rules.is_valid(setting.academy, setting.matches, result)

  academy = setting.academy
  first_lesson = academy.lessons.first() else return []
  var beam: List<Draft> = [Draft(academy)], rounds = List<Round>()
  var agenda = agenda_for(academy, first_lesson.day, 0)
  loop {
    // Every draft in the beam is a valid plan for the lessons before this agenda's.
    invariant every draft in beam { draft.is_ready_for(setting, agenda) }
    invariant are_consecutive(academy, rounds) and can_be_traced(rounds)
    invariant beam.size > 0
    invariant if rounds.last() is some(last) {
      comes_next(last.agenda, agenda) and last.choices.size == beam.size
    } else {
      agenda.first_lesson == 0
    }

    best = best_successors(setting, beam, agenda, strategy)
    rounds.push(Round { agenda, choices: best.map(candidate => candidate.choice) })
    beam = best.map(candidate => candidate.draft)
    agenda = next_agenda(setting, beam, agenda) else break
  }

  best_steps(setting, rounds)
}
