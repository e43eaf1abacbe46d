// Replays the old plan and the search's, and settles which one the academy should fly.
import ./academy { Academy }
import ./plan { Step, cancellations }
import ./replay { Refusal, Replay, replay }
import ./rules

// What the old module came up with.
pub type OldAnswer = planned(List<Step>) | failed(reason: Text)

pub type OldPlan = valid(Replay) | invalid(Refusal) | failed(reason: Text)

pub data Comparison {
  old_plan: OldPlan,
  new_plan: Replay,
  keeps_old_plan: Bool,  // The search canceled more lessons, so the new plan is the old one.
}

// True if the old plan is this answer's, and the new one is valid and cancels no more lessons.
pub spec fn Comparison.is_sound(
  self,
  academy: Academy,
  matches: [List<Size>],
  old_answer: OldAnswer,
) -> Bool {
  rules.is_valid(academy, matches, @new_plan.steps)
    and if old_answer is :planned(steps) and rules.is_valid(academy, matches, steps) {
      @old_plan is :valid(listed)
        and listed.is_of(academy, steps)
        and rules.cancellations(@new_plan.steps) <= rules.cancellations(steps)
    } else {
      @old_plan is not :valid(_)
    }
}

fn replay_old(academy: Academy, matches: [List<Size>], answer: OldAnswer) -> OldPlan {
  match answer {
    :planned(steps) =>
      :valid(replay(academy, matches, steps) catch refusal { return :invalid(refusal) })
    :failed(reason) => :failed(reason)
  }
}

pub fn compare(
  academy: Academy,
  matches: [List<Size>],
  old_answer: OldAnswer,
  proposed: [Step],
) -> Comparison {
  proved require rules.matches_fit(academy, matches) and rules.is_valid(academy, matches, proposed)
  claim never panics
  claim rules.is_valid(academy, matches, result.new_plan.steps)
  claim rules.does_no_harm(academy, matches, result.new_plan.steps) by {
    rules.valid_plans_do_no_harm(academy, matches, result.new_plan.steps)
  }

  claim rules.logbooks_follow(academy, result.new_plan.steps, result.new_plan.logbooks)

  // The plan that's listed as the old one, or kept as the new one, is the old module's own.
  claim match result.old_plan {
    :valid(listed) => old_answer is :planned(steps) and listed.is_of(academy, steps)
    :invalid(_) => old_answer is :planned(_)
    :failed(reason) => old_answer == :failed(reason)
  }

  claim if result.keeps_old_plan { result.old_plan == :valid(result.new_plan) }

  claim (result.old_plan is :valid(_))
    == (old_answer is :planned(steps) and rules.is_valid(academy, matches, steps))
  claim if old_answer is :planned(steps) and rules.is_valid(academy, matches, steps) {
    rules.cancellations(result.new_plan.steps) <= rules.cancellations(steps)
  }

  // The search's plan is only ever passed over for one that cancels fewer lessons.
  claim if result.keeps_old_plan {
    rules.cancellations(result.new_plan.steps) < rules.cancellations(proposed)
  } else {
    result.new_plan.steps == proposed
  }

  // The replay accepts every valid plan, so this panic is only a second line of defense.
  searched = replay(academy, matches, proposed) catch refusal {
    panic("the search broke a rule at step {refusal.step + 1}: {refusal.fault.text}")
  }

  old_plan = replay_old(academy, matches, old_answer)
  if old_plan is :valid(replayed) and cancellations(replayed.steps) < cancellations(proposed) {
    return Comparison { old_plan, new_plan: replayed, keeps_old_plan: true }
  }

  Comparison { old_plan, new_plan: searched, keeps_old_plan: false }
}
