// Judges candidates by the lessons that they would go on to cancel, and not just by how they stand
// today. That's how a search comes to inspect ahead of a shutdown, a long booking or a busy spell.
import ./academy { Academy, Day }
import ./candidate { Candidate }
import ./draft { Agenda, Draft, Setting, Wishes, cautious }
import ./occupancy { Slot }
import ./plan { Losses }
import ./planning_days { ends_with_its_day, next_agenda }
import ./strategy { LookAhead, Width }

// The backlog from a shutdown or a long booking takes weeks of early visits to avoid. So the look
// ahead is longer while this many lessons are at risk within so many days. These were tuned on
// made-up terms. A longer look did worse, and one that's always this long wastes many minutes.
const backlog_lessons = 8
const backlog_notice = 35
const backlog_look = 23

fn backlog_is_near(days_at_risk: [Day], today: Day) -> Bool {
  next = days_at_risk.partition_point(day => day < today)
  days_at_risk.get(next + backlog_lessons - 1) is some(day) and day <= today + backlog_notice
}

// False if the hangar is closed, or bookings leave no bay for a visit.
fn takes_visits(academy: Academy, slot: Slot?) -> Bool {
  slot is some(open) and open.peaks.all(peak => peak.booked_bays < academy.hangar.bays)
}

// True if no visit can begin today, or in so many more days of the timetable.
fn stays_shut(academy: Academy, today: Day, days: Size) -> Bool {
  last = academy.lessons.last() else return true
  every day in today..min(today + days, last.day) + 1 {
    not takes_visits(academy, occupancy.slot_on(academy, day))
  }
}

// A fleet may only run out late in a long shutdown, when it's too late to inspect it. So a forecast
// that has run into one goes on until it ends, or until every trial has met a backlog.
fn must_look_on(
  academy: Academy,
  trials: [Draft],
  today: Agenda,
  reached: Agenda,
  canceled_so_far: Int,
) -> Bool {
  proved require canceled_so_far <= academy.lessons.size

  takes_visits(academy, today.slot)
    and not takes_visits(academy, reached.slot)
    and trials.any(trial => trial.losses.lessons < canceled_so_far + backlog_lessons)
}

// Returns the losses that each candidate would have after some more days of caution.
// Only days that need planning count.
fn forecast(setting: Setting, candidates: [Candidate], today: Agenda, days: Size) -> List<Losses> {
  proved require today.is_within(setting.academy) and ends_with_its_day(setting.academy, today)
  proved require every candidate in candidates { candidate.draft.has_planned(setting, today) }
  claim never panics
  claim terminates
  claim result.size == candidates.size

  so_far = (candidates.first() else return []).draft.losses.lessons
  var trials = candidates.map(candidate => candidate.draft), agenda = today, days_left = days
  while days_left > 0 or must_look_on(setting.academy, trials, today, agenda, so_far) {
    // Each candidate has a trial, which is a valid plan up to the end of this agenda's day.
    invariant agenda.is_within(setting.academy) and ends_with_its_day(setting.academy, agenda)
    invariant every trial in trials { trial.has_planned(setting, agenda) }

    if days_left > 0 { days_left -= 1 }
    agenda = next_agenda(setting, trials, agenda) else break
    for at in 0..trials.size {
      invariant every done in 0..at { trials[done].has_planned(setting, agenda) }
      invariant every later in at..trials.size { trials[later].is_ready_for(setting, agenda) }

      first_in = trials[at].most_needed(setting, agenda)
      _ = trials[at].plan_day(setting, agenda, cautious, Wishes { first_in })
    }
  }

  trials.map(trial => trial.losses)
}

// Lower ranks are better, and each field only decides if those above it tie.
data Rank {
  losses: Losses,  // as forecast
  // Deep in a shutdown, caution comes first, since the minutes have to last beyond the forecast.
  is_rash: Bool,
  // How many better candidates have the same losses and fill the hangar alike. A visit looks costly
  // at first, so without this a narrow beam would drop it.
  alike_ahead: Int,
  position: Size,  // among the candidates
}

Rank is Ordered

fn ranked(setting: Setting, candidates: [Candidate], today: Agenda, days: Size) -> List<Candidate> {
  proved require today.is_within(setting.academy) and ends_with_its_day(setting.academy, today)
  proved require every candidate in candidates { candidate.draft.has_planned(setting, today) }
  claim never panics
  claim terminates
  claim result.size == candidates.size
  claim every candidate in result {
    any given in candidates { identical(given, candidate) }
  }

  losses = forecast(setting, candidates, today, days)
  is_shut = stays_shut(setting.academy, today.day, days)
  var seen = Map<(Losses, List<Int>), Int>(), ranks = List<Rank>()
  for position, candidate in candidates {
    invariant every _, count in seen { count <= position }
    invariant ranks.size == position and every rank in ranks { rank.position < position }

    edit alike_ahead = seen.get_or_insert((losses[position], candidate.draft.bays_free_on), 0)
    is_rash = is_shut and candidate.choice.tactic.preference != cautious.preference
    ranks.push(Rank { losses: losses[position], is_rash, alike_ahead, position })
    alike_ahead += 1
  }

  ranks.sort()
  prove every rank in ranks { rank.position < candidates.size }
  ranks.map(rank => candidates[rank.position])
}

// Returns up to `width` of the candidates, with the best first. Their order settles any ties.
pub fn most_promising(
  setting: Setting,
  candidates: [Candidate],
  today: Agenda,
  look: LookAhead,
  width: Width,
) -> List<Candidate> {
  proved require today.is_within(setting.academy) and ends_with_its_day(setting.academy, today)
  proved require every candidate in candidates { candidate.draft.has_planned(setting, today) }
  claim result.is_empty() == candidates.is_empty()
  claim every candidate in result {
    any given in candidates { identical(given, candidate) }
  }

  // Half of the beam pays for looking up to twice as far.
  looks_further =
    width > 1 and look.days < backlog_look and backlog_is_near(look.days_at_risk, today.day)
  days = if looks_further { min(2 * look.days + 1, backlog_look) } else { look.days }
  var best = ranked(setting, candidates, today, days)
  best.truncate(if looks_further { width / 2 } else { width })
  best
}
