// The beam search. For each day in turn, it tries every tactic on each of the best drafts so far,
// and keeps the best of the results. It can also look ahead, and judge each result by the lessons
// that it would go on to cancel.
import ./academy { Academy, Day, Marks }
import ./candidate { Candidate, Choice, are_successors, first_tries }
import ./draft { Agenda, Draft, Setting, Wishes, cautious }
import ./occupancy { Slot }
import ./plan { Losses, Step }
import ./planning_days { agenda_for, comes_next, ends_with_its_day, next_agenda }
import ./retries
import ./rules

pub type Width = Int where 1 <= it
pub const default_width = 16

// The search only keeps its choices, and works out the steps once it knows which ones won.
data Round { agenda: Agenda, choices: List<Choice> }

// Returns the best of the candidates, with the best first. `look` is how many days to look ahead.
fn shortlist(
  setting: Setting,
  agenda: Agenda,
  take candidates: List<Candidate>,
  look: Size,
  width: Width,
) -> List<Candidate> {
  proved require agenda.is_within(setting.academy) and ends_with_its_day(setting.academy, agenda)
  proved require every candidate in candidates { candidate.draft.has_planned(setting, agenda) }
  claim result.is_empty() == (old candidates).is_empty()
  claim every candidate in result {
    any given in old candidates { identical(given, candidate) }
  }

  // Putting off a visit can leave the score as it was, so it would slide along idle days until it's
  // too late. The draft whose latest visit ends sooner therefore comes first. On a day with lessons
  // that loses some good staggers, so only a search that looks ahead does it then.
  is_prompt = look > 0 or agenda.first_lesson == agenda.end_lesson
  candidates.sort_by(candidate => {
    out_on = if is_prompt { candidate.draft.bays_free_on.last() else agenda.day } else { 0 }
    (candidate.draft.losses, candidate.cost, out_on)
  })

  // Different tactics often have the same outcome, and so the same score. Such copies would crowd
  // out the alternatives. But aircraft with the same minutes may not be equally needed.
  candidates.dedup_by(
    candidate => (candidate.draft.losses, candidate.cost.bits(), candidate.choice.first_in)
  )
  if look > 0 { candidates = look_ahead(setting, candidates, agenda, look) }
  candidates.truncate(width)
  candidates
}

// Returns the candidates that make up the next beam, with the best first.
fn best_successors(
  setting: Setting,
  beam: [Draft],
  agenda: Agenda,
  look: Size,
  width: Width,
) -> List<Candidate> {
  proved require agenda.is_within(setting.academy) and ends_with_its_day(setting.academy, agenda)
  proved require every draft in beam { draft.is_ready_for(setting, agenda) }
  claim are_successors(setting, beam, agenda, result)
  claim if beam.size > 0 { result.size > 0 }

  var candidates = first_tries(setting, beam, agenda, look > 0)
  retries.put_priority_first(setting, beam, agenda, edit candidates)
  best = shortlist(setting, agenda, candidates, look, width)

  // The first tries stay in the running, since a move may use minutes that a later lesson needs.
  better = retries.improvements(setting, beam, agenda, best)
  if better.is_empty() { best } else { shortlist(setting, agenda, better + best, look, width) }
}

// False if the hangar is closed, or bookings leave no bay for a visit.
fn takes_visits(academy: Academy, slot: Slot?) -> Bool {
  slot is some(open) and open.peaks.all(peak => peak.booked_bays < academy.hangar.bays)
}

// True if no visit can begin today, or in so many more days of the timetable.
fn stays_shut(academy: Academy, today: Day, days: Size) -> Bool {
  last = academy.lessons.last() else return true
  every day in today..min(today + days, last.day) + 1 {
    not takes_visits(academy, occupancy.slot_on(academy, day))
  }
}

// A fleet may only run out late in a long shutdown, when it's too late to inspect it. So a forecast
// that has run into one goes on until it ends, or until every trial has met a backlog.
fn must_look_on(
  academy: Academy,
  trials: [Draft],
  today: Agenda,
  reached: Agenda,
  canceled_so_far: Int,
) -> Bool {
  proved require canceled_so_far <= academy.lessons.size

  takes_visits(academy, today.slot)
    and not takes_visits(academy, reached.slot)
    and trials.any(trial => trial.losses.lessons < canceled_so_far + backlog_lessons)
}

// Returns the losses that each candidate would have after some more days of caution.
// Only days that need planning count.
fn forecast(setting: Setting, candidates: [Candidate], today: Agenda, days: Size) -> List<Losses> {
  proved require today.is_within(setting.academy) and ends_with_its_day(setting.academy, today)
  proved require every candidate in candidates { candidate.draft.has_planned(setting, today) }
  claim never panics
  claim terminates
  claim result.size == candidates.size

  so_far = (candidates.first() else return []).draft.losses.lessons
  var trials = candidates.map(candidate => candidate.draft), agenda = today, days_left = days
  while days_left > 0 or must_look_on(setting.academy, trials, today, agenda, so_far) {
    // Each candidate has a trial, which is a valid plan up to the end of this agenda's day.
    invariant agenda.is_within(setting.academy) and ends_with_its_day(setting.academy, agenda)
    invariant every trial in trials { trial.has_planned(setting, agenda) }

    if days_left > 0 { days_left -= 1 }
    agenda = next_agenda(setting, trials, agenda) else break
    for at in 0..trials.size {
      invariant every done in 0..at { trials[done].has_planned(setting, agenda) }
      invariant every later in at..trials.size { trials[later].is_ready_for(setting, agenda) }

      visits = trials[at].most_needed(setting, agenda)
      _ = trials[at].plan_day(setting, agenda, cautious, Wishes { visits })
    }
  }

  trials.map(trial => trial.losses)
}

// Puts first the candidates that would have the lowest losses. Among those, each way of filling
// the hangar takes its turn, since a visit looks costly at first and a narrow beam would drop it.
// But deep in a shutdown, caution comes first, since the minutes have to last beyond the forecast.
fn look_ahead(
  setting: Setting,
  candidates: [Candidate],
  today: Agenda,
  days: Size,
) -> List<Candidate> {
  proved require today.is_within(setting.academy) and ends_with_its_day(setting.academy, today)
  proved require every candidate in candidates { candidate.draft.has_planned(setting, today) }
  claim never panics
  claim terminates
  claim result.size == candidates.size
  claim every candidate in result {
    any given in candidates { identical(given, candidate) }
  }

  losses = forecast(setting, candidates, today, days)
  is_shut = stays_shut(setting.academy, today.day, days)
  var seen = Map<(Losses, List<Int>), Int>(), ranks = List<(Losses, Bool, Int, Size)>()
  for at, candidate in candidates {
    invariant every _, turns in seen { turns <= at }
    invariant ranks.size == at and every rank in ranks { rank.3 < at }

    edit turn = seen.get_or_insert((losses[at], candidate.draft.bays_free_on), 0)
    is_rash = is_shut and candidate.choice.tactic.preference != cautious.preference
    ranks.push((losses[at], is_rash, turn, at))
    turn += 1
  }

  ranks.sort()
  prove every rank in ranks { rank.3 < candidates.size }
  ranks.map(rank => candidates[rank.3])
}

// The rounds take up the lessons from the first one on, with no gap or overlap.
spec fn are_consecutive(academy: Academy, rounds: [Round]) -> Bool {
  every at, round in rounds {
    round.agenda.is_within(academy)
      and if at == 0 {
        round.agenda.first_lesson == 0
      } else {
        comes_next(rounds[at - 1].agenda, round.agenda)
      }
  }
}

// Each round has a best choice, and each choice's parent is in the round before.
spec fn can_be_traced(rounds: [Round]) -> Bool {
  every at, round in rounds {
    round.choices.size > 0
      and every choice in round.choices { at == 0 or choice.parent < rounds[at - 1].choices.size }
  }
}

fn best_steps(setting: Setting, rounds: [Round]) -> List<Step> {
  proved require are_consecutive(setting.academy, rounds) and can_be_traced(rounds)
  proved require rounds.last() is some(last)
    and last.agenda.end_lesson == setting.academy.lessons.size
  claim rules.is_valid(setting.academy, setting.matches, result)

  var winners = List<Choice>(), position = 0
  for round in reverse rounds {
    choice = round.choices[position]
    winners.push(choice)
    position = choice.parent
  }

  winners.reverse()
  var draft = Draft(setting.academy), steps = List<Step>()
  for at, round in rounds {
    invariant draft.steps == steps
    invariant if at < rounds.size {
      draft.is_ready_for(setting, rounds[at].agenda)
    } else {
      draft.has_planned(setting, rounds[at - 1].agenda)
    }

    Choice { tactic, first_in, .. } = winners[at]
    steps.append(draft.plan_day(setting, round.agenda, tactic, Wishes { visits: first_in }))
  }

  steps
}

// The backlog from a shutdown or a long booking takes weeks of early visits to avoid. So the look
// ahead is longer while this many lessons are at risk within so many days. These were tuned on
// made-up terms. A longer look did worse, and one that's always this long wastes many minutes.
const backlog_lessons = 8
const backlog_notice = 35
const backlog_look = 23

fn backlog_is_near(at_risk: [Day], today: Day) -> Bool {
  next = at_risk.partition_point(day => day < today)
  at_risk.get(next + backlog_lessons - 1) is some(day) and day <= today + backlog_notice
}

// `at_risk` has the day of each lesson that an earlier search canceled, in order.
pub fn stagger(
  academy: Academy,
  matches: [List<Size>],
  width: Width = default_width,
  days_ahead: Size = 0,
  at_risk: [Day] = [],
  marks: Marks = Set(),
) -> List<Step> {
  proved require rules.matches_fit(academy, matches)
  claim never panics
  claim terminates
  claim rules.is_valid(academy, matches, result)

  first_lesson = academy.lessons.first() else return []
  setting = Setting(academy, matches, marks)
  var beam: List<Draft> = [Draft(academy)], rounds = List<Round>()
  var agenda = agenda_for(academy, first_lesson.day, 0)
  loop {
    // Every draft in the beam is a valid plan for the lessons before this agenda's.
    invariant every draft in beam { draft.is_ready_for(setting, agenda) }
    invariant are_consecutive(academy, rounds) and can_be_traced(rounds)
    invariant beam.size > 0
    invariant if rounds.last() is some(last) {
      comes_next(last.agenda, agenda) and last.choices.size == beam.size
    } else {
      agenda.first_lesson == 0
    }

    // Half of the beam pays for looking up to twice as far.
    looks_further = width > 1 and days_ahead < backlog_look and backlog_is_near(at_risk, agenda.day)
    look = if looks_further { min(2 * days_ahead + 1, backlog_look) } else { days_ahead }
    room = if looks_further { width / 2 } else { width }
    best = best_successors(setting, beam, agenda, look, room)
    rounds.push(Round { agenda, choices: best.map(candidate => candidate.choice) })
    beam = best.map(candidate => candidate.draft)
    agenda = next_agenda(setting, beam, agenda) else break
  }

  best_steps(setting, rounds)
}

pub spec fn cancels_a_matched_lesson(matches: [List<Size>], steps: [Step]) -> Bool {
  any step in steps {
    step is :cancel(number) and number < matches.size and matches[number].size > 0
  }
}

// The days of the lessons that these steps cancel, leaving out those that no aircraft matches.
pub fn lessons_at_risk(academy: Academy, matches: [List<Size>], steps: [Step]) -> List<Day> {
  proved require rules.is_valid(academy, matches, steps) and rules.matches_fit(academy, matches)
  claim never panics
  claim result.is_empty() or rules.cancellations(steps) > 0
  claim if cancels_a_matched_lesson(matches, steps) { not result.is_empty() }

  var days = List<Day>()
  for step in steps {
    if step is :cancel(number) and not matches[number].is_empty() {
      days.push(academy.lessons[number].day)
    }
  }

  days
}

// A search for when `stagger` has canceled too many lessons. It trades width for a look ahead, so
// that it tries up to about three times as many days as a full beam of this width does.
pub fn search_further(
  academy: Academy,
  matches: [List<Size>],
  width: Width,
  at_risk: [Day],
  marks: Marks = Set(),
) -> List<Step> {
  proved require rules.matches_fit(academy, matches)
  claim never panics
  claim terminates
  claim rules.is_valid(academy, matches, result)

  // A wide enough beam becomes a look of 11 to 47 days, which reaches well past the end of a visit.
  // Any longer would be too slow beside a first search whose beam never filled.
  narrowing = min(width, (academy.hangar.inspection_days / 2 + 1).clamp(4, 16))
  stagger(academy, matches, width / narrowing, 3 * narrowing - 1, at_risk, marks)
}
