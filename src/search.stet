// The two searches for a plan. The first is wide and only judges each day as it stands. The second
// is narrow and looks ahead, and is for when the first has canceled a lesson.
import ./academy { Day }
import ./beam { beam_search }
import ./draft { Setting }
import ./plan { Step }
import ./rules
import ./strategy { LookAhead, Strategy, Width }

pub const default_width = 16

pub fn first_search(setting: Setting, width: Width) -> List<Step> {
  claim never panics
  claim terminates
  claim rules.is_valid(setting.academy, setting.matches, result)

  beam_search(setting, Strategy { width })
}

// Rival queues are only worth trying with a forecast to judge them. But a forecast is too rough to
// tell which moves cost a lesson, and there are few drafts, so every move is made.
fn looking_ahead(width: Width, look_ahead: LookAhead) -> Strategy {
  Strategy {
    width,
    look_ahead,
    always_makes_moves: true,
    tries_rival_queues: true,
    is_always_prompt: true,
  }
}

// This trades width for a look ahead, so that it tries up to about three times as many days as a
// full beam of this width does.
pub fn second_search(setting: Setting, width: Width, at_risk: [Day]) -> List<Step> {
  claim never panics
  claim terminates
  claim rules.is_valid(setting.academy, setting.matches, result)

  // A wide enough beam becomes a look of 11 to 47 days, which reaches well past the end of a visit.
  // Any longer would be too slow beside a first search whose beam never filled.
  narrowing = min(width, (setting.academy.hangar.inspection_days / 2 + 1).clamp(4, 16))
  look = LookAhead { days: 3 * narrowing - 1, days_at_risk: at_risk }
  beam_search(setting, looking_ahead(width / narrowing, look))
}

pub spec fn cancels_a_matched_lesson(matches: [List<Size>], steps: [Step]) -> Bool {
  any step in steps {
    step is :cancel(number) and number < matches.size and matches[number].size > 0
  }
}

// The days of the lessons that these steps cancel, leaving out those that no aircraft matches.
pub fn days_at_risk(setting: Setting, steps: [Step]) -> List<Day> {
  proved require rules.is_valid(setting.academy, setting.matches, steps)
  claim never panics
  claim result.is_empty() or rules.cancellations(steps) > 0
  claim if cancels_a_matched_lesson(setting.matches, steps) { not result.is_empty() }

  var days = List<Day>()
  for step in steps {
    if step is :cancel(number) and not setting.matches[number].is_empty() {
      days.push(setting.academy.lessons[number].day)
    }
  }

  days
}
