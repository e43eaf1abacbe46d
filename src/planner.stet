// Chooses the new plan from among the searches' plans, reworked plans and the old one. The plan
// without marks is made first. It stands unless a better one is found for the priority lessons, so
// marks can't do their own lessons any harm.
import ./academy { Academy, Marks }
import ./comparison { Comparison, OldAnswer, compare }
import ./draft { Setting }
import ./plan { Step, cancellations, losses_of }
import ./rework { Agendas, Guide, Rescue }
import ./rules
import ./search { cancels_a_matched_lesson, days_at_risk, first_search, second_search }
import ./strategy { Width }

// What decides between plans.
data Goal {
  marks: Marks,
  ceiling: Int,  // the most lessons that may be canceled, of both kinds
}

fn Goal.new(marks: Marks, comparison: Comparison) -> Goal {
  ceiling = match comparison.old_plan {
    :valid(old_plan) => cancellations(old_plan.steps)
    :invalid(_) | :failed(_) => comparison.new_plan.steps.size
  }

  Goal { marks, ceiling }
}

// True if the rival keeps to the ceiling, and cancels fewer priority lessons, or else as many of
// them and fewer ordinary ones.
spec fn Goal.is_gain(self, rival: [Step], best: [Step]) -> Bool {
  saved = rules.priority_cancellations(@marks, best) - rules.priority_cancellations(@marks, rival)
  rules.cancellations(rival) <= @ceiling
    and (saved > 0 or (saved == 0 and rules.cancellations(rival) < rules.cancellations(best)))
}

fn Goal.prefers(self, rival: [Step], best: [Step]) -> Bool {
  claim result == @is_gain(rival, best)

  losses = losses_of(rival, @marks)
  losses.lessons <= @ceiling and losses < losses_of(best, @marks)
}

// If first call has taken the first search over the ceiling, the lessons that would displace others
// in the best plan are left to the rescues. The second search can then still save those that only
// need the right aircraft inspected.
fn marks_for_second_search(setting: Setting, goal: Goal, first: [Step], best: [Step]) -> Marks {
  proved require rules.is_valid(setting.academy, setting.matches, best)

  var marks = copy goal.marks
  if cancellations(first) <= goal.ceiling { return marks }
  for rescue in Guide(setting, best).rescues(setting, Set()) {
    _ = marks.swap_remove(rescue.lesson)
  }

  marks
}

// Follows up a first search that canceled a lesson which has an aircraft. It returns the second
// search's plan if that beats the best so far, and otherwise the best so far.
fn with_second_search(
  setting: Setting,
  goal: Goal,
  first: [Step],
  best: [Step],
  width: Width,
) -> List<Step> {
  proved require rules.is_valid(setting.academy, setting.matches, first)
  proved require rules.is_valid(setting.academy, setting.matches, best)
  claim rules.is_valid(setting.academy, setting.matches, result)
  claim result == best or goal.is_gain(result, best)

  at_risk = days_at_risk(setting, first)
  if at_risk.is_empty() or width == 1 { return best }

  // Half of the width keeps the run well within three times as long as the first search alone.
  marks = marks_for_second_search(setting, goal, first, best)
  second = second_search(Setting(setting.academy, setting.matches, marks), width / 2, at_risk)
  if goal.prefers(second, best) { second } else { best }
}

// Makes the plan that this academy gets if no lesson has priority.
pub fn plan_without_marks(
  academy: Academy,
  matches: [List<Size>],
  old_answer: OldAnswer,
  width: Width,
) -> Comparison {
  proved require rules.matches_fit(academy, matches)
  claim result.is_sound(academy, matches, old_answer)

  // The result says how the old plan compares with a search's.
  claim last compare returned compared and compared == result
  claim before compare(school, rows, answer, _) {
    school == academy and rows == matches and answer == old_answer
  }

  claim before compare(_, _, _, proposed) {
    (last second_search returned second and second == proposed)
      or (second_search never called and last first_search returned steps and steps == proposed)
  }

  // The second search is made only if the first has lost, or has canceled a lesson. It's always
  // made before the old plan is kept, and costs no lesson.
  claim before second_search(_, _, _) {
    last compare returned compared
      and (compared.keeps_old_plan or rules.cancellations(compared.new_plan.steps) > 0)
  }

  claim last first_search returned steps
    and rules.cancellations(result.new_plan.steps) <= rules.cancellations(steps)
  claim if result.keeps_old_plan { second_search returned _ }

  // No lesson that has an aircraft is given up without a second search.
  claim if width > 1 and cancels_a_matched_lesson(matches, result.new_plan.steps) {
    second_search returned _
  }

  no_marks = Set<Size>()
  setting = Setting(academy, matches, no_marks)
  first = first_search(setting, width)
  comparison = compare(academy, matches, old_answer, first)

  // The old plan isn't staggered, so avoiding it is worth a second search at the full width.
  if comparison.keeps_old_plan {
    second = second_search(setting, width, days_at_risk(setting, first))
    return compare(academy, matches, old_answer, second)
  }

  best = with_second_search(setting, Goal(no_marks, comparison), first, best: first, width: width)
  if best == first { comparison } else { compare(academy, matches, old_answer, best) }
}

// Tries the cheapest rescues first, and judges each by the whole plan that it leads to. While they
// succeed, it tries ever more of them at once.
fn with_rescues(
  setting: Setting,
  goal: Goal,
  take steps: List<Step>,
  attempts: Size,
) -> List<Step> {
  proved require rules.is_valid(setting.academy, setting.matches, steps)
  claim rules.is_valid(setting.academy, setting.matches, result)
  claim result == old steps or goal.is_gain(result, old steps)

  var guide = Guide(setting, steps), failed = Set<Rescue>(), at_once = 1
  var agendas = Agendas()
  for _ in 0..attempts {
    rescues = guide.rescues(setting, failed)
    if rescues.is_empty() { break }
    tried = rescues.first_items(at_once)
    reworked = guide.follow(setting, tried, edit agendas)
    if goal.prefers(reworked, steps) {
      steps = reworked
      guide = Guide(setting, steps)
      at_once = 2 * tried.size
    } else if tried.size > 1 {
      at_once = tried.size / 2
    } else {
      failed.add(tried[0])
    }
  }

  steps
}

// Makes the searches again with priority lessons first, both for the aircraft and in the queue for
// the hangar. Then it reworks the plan without marks, and a search's if that's better.
fn plan_with_marks(
  academy: Academy,
  matches: [List<Size>],
  goal: Goal,
  unmarked: [Step],
  width: Width,
) -> List<Step> {
  proved require rules.matches_fit(academy, matches) and rules.is_valid(academy, matches, unmarked)
  claim rules.is_valid(academy, matches, result)
  claim result == unmarked or goal.is_gain(result, unmarked)

  setting = Setting(academy, matches, goal.marks)
  var best = copy unmarked

  // Each tactic may be tried twice, so this search gets half of the width.
  first = first_search(setting, max(1, width / 2))
  if goal.prefers(first, best) { best = first }
  best = with_second_search(setting, goal, first, best, width)

  // A search can't tell which priority lessons fit under the ceiling, and may do worse than the
  // plan without marks. Rescues make up for both. With more attempts, a run could take over three
  // times as long as without marks.
  attempts = 16 * min(width, 4)
  if best != unmarked { best = with_rescues(setting, goal, best, attempts) }
  reworked = with_rescues(setting, goal, unmarked, attempts)
  if goal.prefers(reworked, best) { best = reworked }

  best
}

// The plan without marks stands, unless it cancels a priority lesson that has a matching aircraft.
pub fn give_first_call(
  academy: Academy,
  matches: [List<Size>],
  marks: Marks,
  old_answer: OldAnswer,
  take unmarked: Comparison,
  width: Width,
) -> Comparison {
  proved require rules.matches_fit(academy, matches)
  proved require unmarked.is_sound(academy, matches, old_answer)
  claim never panics
  claim terminates
  claim result.is_sound(academy, matches, old_answer)
  claim rules.priority_cancellations(marks, result.new_plan.steps)
    <= rules.priority_cancellations(marks, (old unmarked).new_plan.steps)

  // Ordinary lessons are only given up to save a priority one, and never by keeping the old plan.
  claim rules.cancellations(result.new_plan.steps)
      <= rules.cancellations((old unmarked).new_plan.steps)
    or rules.priority_cancellations(marks, result.new_plan.steps)
      < rules.priority_cancellations(marks, (old unmarked).new_plan.steps)
  claim result == old unmarked or not result.keeps_old_plan

  // With no priority lesson to save, nothing changes, and no time goes on searching.
  claim if rules.priority_cancellations(marks, (old unmarked).new_plan.steps) == 0 {
    result == old unmarked and plan_with_marks never called
  }

  steps = unmarked.new_plan.steps

  // A valid plan only cancels lessons that exist, so each has a row in `matches`.
  prove every at, step in steps { rules.is_allowed(academy, matches, steps[..at], step) }
  prove every step in steps {
    if step is :cancel(lesson) { lesson < matches.size }
  }

  can_save_one = steps.any(
    step => step is :cancel(lesson) and marks.has(lesson) and not matches[lesson].is_empty()
  )
  if not can_save_one { return unmarked }

  best = plan_with_marks(academy, matches, Goal(marks, unmarked), steps, width)
  if best == steps { unmarked } else { compare(academy, matches, old_answer, best) }
}
