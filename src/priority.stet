// Improves on the plan that was made without marks, so as to cancel fewer priority lessons. That
// plan stands unless a better one is found, so marks can't do their own lessons any harm.
import ./academy { Academy, Marks }
import ./comparison { Comparison, OldAnswer, compare }
import ./plan { Step }
import ./rules
import ./search { Width }

// What decides between plans.
data Goal {
  marks: Marks,
  ceiling: Int,  // the most lessons that may be canceled, of both kinds
}

fn Goal.losses(self, steps: [Step]) -> (Int, Int) {
  (
    steps.count(step => step is :cancel(lesson) and @marks.has(lesson)),
    steps.count(step => step is :cancel(_)),
  )
}

fn Goal.prefers(self, rival: [Step], best: [Step]) -> Bool {
  losses = @losses(rival)
  losses.1 <= @ceiling and losses < @losses(best)
}

fn best_plan(
  academy: Academy,
  matches: [List<Size>],
  goal: Goal,
  unmarked: [Step],
  width: Width,
) -> List<Step> {
  proved require rules.matches_fit(academy, matches)

  var best = copy unmarked
  searched = search.stagger(academy, matches, width, marks: goal.marks)
  if goal.prefers(searched, best) { best = searched }

  at_risk = search.lessons_at_risk(academy, matches, searched)
  if not at_risk.is_empty() and width > 1 {
    further = search.search_further(academy, matches, width / 2, at_risk, goal.marks)
    if goal.prefers(further, best) { best = further }
  }

  best
}

pub fn give_first_call(
  academy: Academy,
  matches: [List<Size>],
  marks: Marks,
  old_answer: OldAnswer,
  take unmarked: Comparison,
  width: Width,
) -> Comparison {
  proved require rules.matches_fit(academy, matches)

  steps = unmarked.new_plan.steps
  can_save_one = steps.any(
    step => step is :cancel(lesson) and marks.has(lesson) and not matches[lesson].is_empty()
  )
  if not can_save_one { return unmarked }

  ceiling = if unmarked.old_plan is :valid(old_plan) {
    old_plan.cancellations()
  } else {
    steps.size
  }

  best = best_plan(academy, matches, Goal { marks, ceiling }, steps, width)
  if best == steps { unmarked } else { compare(academy, matches, old_answer, best) }
}
