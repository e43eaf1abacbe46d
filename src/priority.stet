// Improves on the plan that was made without marks, so as to cancel fewer priority lessons. That
// plan stands unless a better one is found, so marks can't do their own lessons any harm.
import ./academy { Academy, Marks }
import ./comparison { Comparison, OldAnswer, compare }
import ./draft { Setting }
import ./plan { Step, cancellations, losses_of }
import ./rework { Agendas, Guide, Rescue }
import ./rules
import ./search
import ./strategy { Width }

// What decides between plans.
data Goal {
  marks: Marks,
  ceiling: Int,  // the most lessons that may be canceled, of both kinds
}

// True if the rival keeps to the ceiling, and cancels fewer priority lessons, or else as many of
// them and fewer ordinary ones.
spec fn Goal.is_gain(self, rival: [Step], best: [Step]) -> Bool {
  saved = rules.priority_cancellations(@marks, best) - rules.priority_cancellations(@marks, rival)
  rules.cancellations(rival) <= @ceiling
    and (saved > 0 or (saved == 0 and rules.cancellations(rival) < rules.cancellations(best)))
}

fn Goal.prefers(self, rival: [Step], best: [Step]) -> Bool {
  claim result == @is_gain(rival, best)

  losses = losses_of(rival, @marks)
  losses.lessons <= @ceiling and losses < losses_of(best, @marks)
}

// Tries the cheapest rescues first, and judges each by the whole plan that it leads to. While they
// succeed, it tries ever more of them at once.
fn with_rescues(
  setting: Setting,
  goal: Goal,
  take steps: List<Step>,
  attempts: Size,
) -> List<Step> {
  proved require rules.is_valid(setting.academy, setting.matches, steps)
  claim rules.is_valid(setting.academy, setting.matches, result)
  claim result == old steps or goal.is_gain(result, old steps)

  var guide = Guide(setting, steps), failed = Set<Rescue>(), at_once = 1
  var agendas = Agendas()
  for _ in 0..attempts {
    rescues = guide.rescues(setting, failed)
    if rescues.is_empty() { break }
    tried = rescues.first_items(at_once)
    reworked = guide.follow(setting, tried, edit agendas)
    if goal.prefers(reworked, steps) {
      steps = reworked
      guide = Guide(setting, steps)
      at_once = 2 * tried.size
    } else if tried.size > 1 {
      at_once = tried.size / 2
    } else {
      failed.add(tried[0])
    }
  }

  steps
}

fn best_plan(
  academy: Academy,
  matches: [List<Size>],
  goal: Goal,
  unmarked: [Step],
  width: Width,
) -> List<Step> {
  proved require rules.matches_fit(academy, matches) and rules.is_valid(academy, matches, unmarked)
  claim rules.is_valid(academy, matches, result)
  claim result == unmarked or goal.is_gain(result, unmarked)

  setting = Setting(academy, matches, goal.marks)
  var best = copy unmarked

  // Each tactic may be tried twice, so this search gets half of the width.
  searched = search.first_search(setting, max(1, width / 2))
  if goal.prefers(searched, best) { best = searched }

  at_risk = search.days_at_risk(academy, matches, searched)
  if not at_risk.is_empty() and width > 1 {
    // If first call has gone over the ceiling, the lessons that would displace others are left to
    // the rescues. The search can then still save those that only need the right aircraft
    // inspected.
    var marks = copy goal.marks
    if cancellations(searched) > goal.ceiling {
      for rescue in Guide(setting, unmarked).rescues(setting, Set()) {
        _ = marks.swap_remove(rescue.lesson)
      }
    }

    further = search.second_search(Setting(academy, matches, marks), width / 2, at_risk)
    if goal.prefers(further, best) { best = further }
  }

  // A search can't tell which priority lessons fit under the ceiling, and may do worse than the
  // plan without marks. Rescues make up for both. With more attempts, a run could take over three
  // times as long as without marks.
  attempts = 16 * min(width, 4)
  if best != unmarked { best = with_rescues(setting, goal, best, attempts) }
  reworked = with_rescues(setting, goal, unmarked, attempts)
  if goal.prefers(reworked, best) { best = reworked }

  best
}

pub fn give_first_call(
  academy: Academy,
  matches: [List<Size>],
  marks: Marks,
  old_answer: OldAnswer,
  take unmarked: Comparison,
  width: Width,
) -> Comparison {
  proved require rules.matches_fit(academy, matches)
  proved require unmarked.is_sound(academy, matches, old_answer)
  claim never panics
  claim terminates
  claim result.is_sound(academy, matches, old_answer)
  claim rules.priority_cancellations(marks, result.new_plan.steps)
    <= rules.priority_cancellations(marks, (old unmarked).new_plan.steps)

  // Ordinary lessons are only given up to save a priority one, and never by keeping the old plan.
  claim rules.cancellations(result.new_plan.steps)
      <= rules.cancellations((old unmarked).new_plan.steps)
    or rules.priority_cancellations(marks, result.new_plan.steps)
      < rules.priority_cancellations(marks, (old unmarked).new_plan.steps)
  claim result == old unmarked or not result.keeps_old_plan

  // With no priority lesson to save, nothing changes, and no time goes on searching.
  claim if rules.priority_cancellations(marks, (old unmarked).new_plan.steps) == 0 {
    result == old unmarked and best_plan never called
  }

  steps = unmarked.new_plan.steps

  // A valid plan only cancels lessons that exist, so each has a row in `matches`.
  prove every at, step in steps { rules.is_allowed(academy, matches, steps[..at], step) }
  prove every step in steps {
    if step is :cancel(lesson) { lesson < matches.size }
  }

  can_save_one = steps.any(
    step => step is :cancel(lesson) and marks.has(lesson) and not matches[lesson].is_empty()
  )
  if not can_save_one { return unmarked }

  ceiling = if unmarked.old_plan is :valid(old_plan) {
    cancellations(old_plan.steps)
  } else {
    steps.size
  }

  best = best_plan(academy, matches, Goal { marks, ceiling }, steps, width)
  if best == steps { unmarked } else { compare(academy, matches, old_answer, best) }
}
