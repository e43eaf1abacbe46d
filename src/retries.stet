// Plans a day again with another tactic, for the candidates that canceled a lesson on it. There are
// two stages. One retry is quick enough for every candidate, and the rest wait for the shortlist.
import ./candidate { Candidate, are_successors, attempt }
import ./draft { Agenda, Draft, Order, Setting, Tactic }

// Lets the priority lessons choose first in each candidate where that lowers its losses. They only
// do so if they need to, since it can cost ordinary lessons.
pub fn put_priority_first(
  setting: Setting,
  beam: [Draft],
  agenda: Agenda,
  edit candidates: List<Candidate>,
) {
  proved require every draft in beam { draft.is_ready_for(setting, agenda) }
  proved require are_successors(setting, beam, agenda, candidates)
  claim are_successors(setting, beam, agenda, candidates)
  claim candidates.size == (old candidates).size

  for edit candidate in candidates {
    shorter = beam[candidate.choice.parent]
    if candidate.draft.losses.priority_lessons <= shorter.losses.priority_lessons { continue }
    tactic = Tactic { ..candidate.choice.tactic, is_priority_first: true }
    retried = attempt(setting, shorter, agenda, candidate.choice.with_tactic(tactic))
    if retried.draft.losses < candidate.draft.losses { candidate = retried }
  }
}

// Tries moves, and then other orders for the priority lessons. It returns the tries that did
// better.
pub fn improvements(
  setting: Setting,
  beam: [Draft],
  agenda: Agenda,
  shortlisted: [Candidate],
) -> List<Candidate> {
  proved require every draft in beam { draft.is_ready_for(setting, agenda) }
  proved require are_successors(setting, beam, agenda, shortlisted)
  claim are_successors(setting, beam, agenda, result)

  var better = List<Candidate>()
  for Candidate { draft, choice, .. } in shortlisted {
    shorter = beam[choice.parent]
    if draft.losses.lessons == shorter.losses.lessons { continue }
    tactic = Tactic { ..choice.tactic, makes_moves: true }
    moved = attempt(setting, shorter, agenda, choice.with_tactic(tactic))
    if moved.draft.losses < draft.losses { better.push(moved) }

    // A long priority lesson may have taken the time or the minutes of several others.
    if moved.draft.losses.priority_lessons == shorter.losses.priority_lessons { continue }
    for order in [Order.shortest, :first_to_land] {
      reordered = choice.with_tactic(Tactic { ..tactic, order, is_priority_first: true })
      traded = attempt(setting, shorter, agenda, reordered)
      if traded.draft.losses.priority_lessons < moved.draft.losses.priority_lessons {
        better.push(traded)
      }
    }
  }

  better
}
