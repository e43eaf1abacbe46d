import ./academy { Hangar }
import ./samples { lesson, trainer }

const flies_first: List<Step> = [:fly(0, 0), :cancel(1)]
const flies_second: List<Step> = [:cancel(0), :fly(1, 0)]
const flies_neither: List<Step> = [:cancel(0), :cancel(1)]

// The one aircraft only has the minutes for one of the two lessons.
fn compare_sample(old_answer: OldAnswer, proposed: [Step]) -> Comparison {
  academy =
    Academy(Hangar { bays: 0, inspection_days: 1 }, [trainer(left: 60)], [lesson(0), lesson(1)])
  compare(academy, [[0], [0]], old_answer, proposed)
}

test "the search's plan is used if it cancels no more than the old one" {
  comparison = compare_sample(:planned(each(flies_first, flies_neither)), flies_second)
  expect comparison.new_plan.steps == flies_second and not comparison.keeps_old_plan
}

test "the old plan is kept if it cancels fewer lessons" {
  comparison = compare_sample(:planned(flies_first), flies_neither)
  expect comparison.new_plan.steps == flies_first and comparison.keeps_old_plan
}

test "an old plan that cancels fewer lessons by breaking a rule isn't kept" {
  comparison = compare_sample(:planned([:fly(0, 0), :fly(1, 0)]), flies_second)
  expect comparison.old_plan is :invalid(Refusal { step: 1, fault: :past_limit })
  expect comparison.new_plan.steps == flies_second
}

test "the search's plan stands alone if the old module fails" {
  comparison = compare_sample(:failed("KeyError"), flies_neither)
  expect comparison.old_plan is :failed("KeyError") and comparison.new_plan.steps == flies_neither
}
