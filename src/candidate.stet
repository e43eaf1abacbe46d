// The ways to plan a draft's next day, and the candidates for the beam that they lead to.
import ./academy { Day }
import ./draft {
  Agenda, Draft, EarlyVisits, Order, Preference, Setting, Tactic, Wishes, cautious, is_in_term,
}
import ./strategy { Strategy }

pub data Candidate { draft: Draft, cost: F64, choice: Choice }

// `parent` is a position in the beam of the day before, and `first_in` is as in Wishes.
pub data Choice { parent: Size, tactic: Tactic, first_in: List<Size> }

pub fn Choice.with_tactic(self, tactic: Tactic) -> Choice { Choice { ..self, tactic } }

// What unflown minutes and waits for a bay count for, beside bunching. These were tuned on made-up
// terms, where halving the first gave up two thirds more minutes to save 2% of the cancellations.
const waste_weight = 2.0
const wait_weight = 0.1

// This only decides between drafts that cancel equally many lessons.
fn cost_of(draft: Draft, setting: Setting, day: Day) -> F64 {
  proved require draft.has_fleet_of(setting) and is_in_term(setting.academy, day)

  draft.bunching(setting, day) + waste_weight * draft.intervals_given_up + wait_weight * draft.waits
}

fn tactics(early_visits: EarlyVisits, makes_moves: Bool) -> List<Tactic> {
  claim result.size > 0

  var tactics = List<Tactic>()
  for order in [Order.earliest, :fewest_matches] {
    for preference in Preference.all {
      tactics.push(Tactic { early_visits, order, preference, makes_moves })
    }
  }

  tactics
}

// The ways to plan a draft's next day. Those that would fill the hangar alike are only tried once.
fn choices(
  setting: Setting,
  parent: Size,
  draft: Draft,
  agenda: Agenda,
  strategy: Strategy,
) -> List<Choice> {
  proved require draft.is_ready_for(setting, agenda)
  claim result.size > 0 and every choice in result { choice.parent == parent }

  var choices = List<Choice>(), tried = Set<List<Size>>()
  usual = EarlyVisits.all.map(early_visits => (early_visits, List<Size>()))
  for (early_visits, first_in) in usual + [(:no_aircraft, draft.most_needed(setting, agenda))] {
    if not tried.add(draft.visitors(setting, agenda, early_visits, first_in)) { continue }
    for tactic in tactics(early_visits, strategy.always_makes_moves) {
      choices.push(Choice { parent, tactic, first_in: copy first_in })
    }
  }

  if not strategy.tries_rival_queues { return choices }
  for first_in in draft.rival_queues(setting, agenda) {
    if not tried.add(draft.visitors(setting, agenda, :no_aircraft, first_in)) { continue }
    tactic = Tactic { ..cautious, is_priority_first: false, makes_moves: true }
    choices.push(Choice { parent, tactic, first_in })
  }

  choices
}

pub fn attempt(setting: Setting, shorter: Draft, agenda: Agenda, choice: Choice) -> Candidate {
  proved require shorter.is_ready_for(setting, agenda)
  claim result.draft.has_planned(setting, agenda) and result.choice == choice

  var draft = copy shorter
  _ = draft.plan_day(setting, agenda, choice.tactic, Wishes { first_in: choice.first_in })
  cost = cost_of(draft, setting, agenda.day)
  Candidate { draft, cost, choice }
}

// Each candidate is a valid plan up to the end of the agenda's day, and has a parent in the beam.
pub spec fn are_successors(
  setting: Setting,
  beam: [Draft],
  agenda: Agenda,
  candidates: [Candidate],
) -> Bool {
  every candidate in candidates {
    candidate.draft.has_planned(setting, agenda) and candidate.choice.parent < beam.size
  }
}

// Tries each choice once, on each draft in the beam.
pub fn first_tries(
  setting: Setting,
  beam: [Draft],
  agenda: Agenda,
  strategy: Strategy,
) -> List<Candidate> {
  proved require every draft in beam { draft.is_ready_for(setting, agenda) }
  claim are_successors(setting, beam, agenda, result)
  claim if beam.size > 0 { result.size > 0 }

  var candidates = List<Candidate>()
  for parent, shorter in beam {
    for choice in choices(setting, parent, shorter, agenda, strategy) {
      candidates.push(attempt(setting, shorter, agenda, choice))
    }
  }

  candidates
}
