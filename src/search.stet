// The beam search. For each day in turn, it tries every tactic on each of the best drafts so far,
// and keeps the best of the results. It can also look ahead, and judge each result by the lessons
// that it would go on to cancel.
import ./academy { Academy, Day, Marks }
import ./draft {
  Agenda, Draft, EarlyVisits, Order, Preference, Setting, Tactic, Wishes, cautious, is_in_term,
}
import ./occupancy { Slot }
import ./plan { Losses, Step }
import ./planning_days { agenda_for, comes_next, ends_with_its_day, next_agenda }
import ./rules

pub type Width = Int where 1 <= it
pub const default_width = 16

// What unflown minutes and waits for a bay count for, beside bunching. These were tuned on made-up
// terms, where halving the first gave up two thirds more minutes to save 2% of the cancellations.
const waste_weight = 2.0
const wait_weight = 0.1

// This only decides between drafts that cancel equally many lessons.
fn cost_of(draft: Draft, setting: Setting, day: Day) -> F64 {
  proved require draft.has_fleet_of(setting) and is_in_term(setting.academy, day)

  draft.bunching(setting, day) + waste_weight * draft.intervals_given_up + wait_weight * draft.waits
}

data Candidate { draft: Draft, cost: F64, choice: Choice }

// `parent` is a position in the beam of the day before. The aircraft in `first_in` go ahead of the
// others in the queue for the hangar, though never ahead of a due one if they aren't due
// themselves.
data Choice { parent: Size, tactic: Tactic, first_in: List<Size> }

fn Choice.with_tactic(self, tactic: Tactic) -> Choice { Choice { ..self, tactic } }

// The search only keeps its choices, and works out the steps once it knows which ones won.
data Round { agenda: Agenda, choices: List<Choice> }

fn tactics(early_visits: EarlyVisits, makes_moves: Bool) -> List<Tactic> {
  claim result.size > 0

  var tactics = List<Tactic>()
  for order in [Order.earliest, :fewest_matches] {
    for preference in Preference.all {
      tactics.push(Tactic { early_visits, order, preference, makes_moves })
    }
  }

  tactics
}

// The ways to plan a draft's next day. Those that would fill the hangar alike are only tried once.
// A search that looks ahead has few drafts, and makes every move, since a forecast is too rough to
// tell which moves cost a lesson.
fn choices(
  setting: Setting,
  parent: Size,
  draft: Draft,
  agenda: Agenda,
  looks_ahead: Bool,
) -> List<Choice> {
  proved require draft.is_ready_for(setting, agenda)
  claim result.size > 0 and every choice in result { choice.parent == parent }

  var choices = List<Choice>(), tried = Set<List<Size>>()
  usual = EarlyVisits.all.map(early_visits => (early_visits, List<Size>()))
  for (early_visits, first_in) in usual + [(:no_aircraft, draft.most_needed(setting, agenda))] {
    if not tried.add(draft.visitors(setting, agenda, early_visits, first_in)) { continue }
    for tactic in tactics(early_visits, makes_moves: looks_ahead) {
      choices.push(Choice { parent, tactic, first_in: copy first_in })
    }
  }

  if not looks_ahead { return choices }
  for first_in in draft.rival_intakes(setting, agenda) {
    if not tried.add(draft.visitors(setting, agenda, :no_aircraft, first_in)) { continue }
    tactic = Tactic { ..cautious, is_priority_first: false, makes_moves: true }
    choices.push(Choice { parent, tactic, first_in })
  }

  choices
}

fn attempt(setting: Setting, shorter: Draft, agenda: Agenda, choice: Choice) -> Candidate {
  proved require shorter.is_ready_for(setting, agenda)
  claim result.draft.has_planned(setting, agenda) and result.choice == choice

  var draft = copy shorter
  _ = draft.plan_day(setting, agenda, choice.tactic, Wishes { visits: choice.first_in })
  cost = cost_of(draft, setting, agenda.day)
  Candidate { draft, cost, choice }
}

// Each candidate is a valid plan up to the end of the agenda's day, and has a parent in the beam.
spec fn extend_beam(
  setting: Setting,
  beam: [Draft],
  agenda: Agenda,
  candidates: [Candidate],
) -> Bool {
  every candidate in candidates {
    candidate.draft.has_planned(setting, agenda) and candidate.choice.parent < beam.size
  }
}

// Returns the drafts that are a day longer than those in the beam.
fn extend(setting: Setting, beam: [Draft], agenda: Agenda, looks_ahead: Bool) -> List<Candidate> {
  proved require every draft in beam { draft.is_ready_for(setting, agenda) }
  claim extend_beam(setting, beam, agenda, result)
  claim if beam.size > 0 { result.size > 0 }

  var candidates = List<Candidate>()
  for parent, shorter in beam {
    for choice in choices(setting, parent, shorter, agenda, looks_ahead) {
      var best = attempt(setting, shorter, agenda, choice)

      // Priority lessons only choose first if they need to, since that can cost ordinary ones.
      if best.draft.losses.priority_lessons > shorter.losses.priority_lessons {
        tactic = Tactic { ..choice.tactic, is_priority_first: true }
        retried = attempt(setting, shorter, agenda, choice.with_tactic(tactic))
        if retried.draft.losses < best.draft.losses { best = retried }
      }

      candidates.push(best)
    }
  }

  candidates
}

// Plans the day again for each of these candidates that canceled a lesson, in ways that are too
// slow to try on them all. It returns those that did better.
fn second_tries(
  setting: Setting,
  beam: [Draft],
  agenda: Agenda,
  candidates: [Candidate],
) -> List<Candidate> {
  proved require every draft in beam { draft.is_ready_for(setting, agenda) }
  proved require extend_beam(setting, beam, agenda, candidates)
  claim extend_beam(setting, beam, agenda, result)

  var better = List<Candidate>()
  for Candidate { draft, choice, .. } in candidates {
    shorter = beam[choice.parent]
    if draft.losses.lessons == shorter.losses.lessons { continue }
    tactic = Tactic { ..choice.tactic, makes_moves: true }
    moved = attempt(setting, shorter, agenda, choice.with_tactic(tactic))
    if moved.draft.losses < draft.losses { better.push(moved) }

    // A long priority lesson may have taken the time or the minutes of several others.
    if moved.draft.losses.priority_lessons == shorter.losses.priority_lessons { continue }
    for order in [Order.shortest, :first_to_land] {
      reordered = choice.with_tactic(Tactic { ..tactic, order, is_priority_first: true })
      traded = attempt(setting, shorter, agenda, reordered)
      if traded.draft.losses.priority_lessons < moved.draft.losses.priority_lessons {
        better.push(traded)
      }
    }
  }

  better
}

// Returns the best of the candidates, with the best first. `look` is how many days to look ahead.
fn shortlist(
  setting: Setting,
  agenda: Agenda,
  take candidates: List<Candidate>,
  look: Size,
  width: Width,
) -> List<Candidate> {
  proved require agenda.is_within(setting.academy) and ends_with_its_day(setting.academy, agenda)
  proved require every candidate in candidates { candidate.draft.has_planned(setting, agenda) }
  claim result.is_empty() == (old candidates).is_empty()
  claim every candidate in result {
    any given in old candidates { identical(given, candidate) }
  }

  // Putting off a visit can leave the score as it was, so it would slide along idle days until it's
  // too late. The draft whose latest visit ends sooner therefore comes first. On a day with lessons
  // that loses some good staggers, so only a search that looks ahead does it then.
  is_prompt = look > 0 or agenda.first_lesson == agenda.end_lesson
  candidates.sort_by(candidate => {
    out_on = if is_prompt { candidate.draft.bays_free_on.last() else agenda.day } else { 0 }
    (candidate.draft.losses, candidate.cost, out_on)
  })

  // Different tactics often have the same outcome, and so the same score. Such copies would crowd
  // out the alternatives. But aircraft with the same minutes may not be equally needed.
  candidates.dedup_by(
    candidate => (candidate.draft.losses, candidate.cost.bits(), candidate.choice.first_in)
  )
  if look > 0 { candidates = look_ahead(setting, candidates, agenda, look) }
  candidates.truncate(width)
  candidates
}

// False if the hangar is closed, or bookings leave no bay for a visit.
fn takes_visits(academy: Academy, slot: Slot?) -> Bool {
  slot is some(open) and open.peaks.all(peak => peak.booked_bays < academy.hangar.bays)
}

// True if no visit can begin today, or in so many more days of the timetable.
fn stays_shut(academy: Academy, today: Day, days: Size) -> Bool {
  last = academy.lessons.last() else return true
  every day in today..min(today + days, last.day) + 1 {
    not takes_visits(academy, occupancy.slot_on(academy, day))
  }
}

// A fleet may only run out late in a long shutdown, when it's too late to inspect it. So a forecast
// that has run into one goes on until it ends, or until every trial has met a backlog.
fn must_look_on(
  academy: Academy,
  trials: [Draft],
  today: Agenda,
  reached: Agenda,
  canceled_so_far: Int,
) -> Bool {
  proved require canceled_so_far <= academy.lessons.size

  takes_visits(academy, today.slot)
    and not takes_visits(academy, reached.slot)
    and trials.any(trial => trial.losses.lessons < canceled_so_far + backlog_lessons)
}

// Returns the losses that each candidate would have after some more days of caution.
// Only days that need planning count.
fn forecast(setting: Setting, candidates: [Candidate], today: Agenda, days: Size) -> List<Losses> {
  proved require today.is_within(setting.academy) and ends_with_its_day(setting.academy, today)
  proved require every candidate in candidates { candidate.draft.has_planned(setting, today) }
  claim never panics
  claim terminates
  claim result.size == candidates.size

  so_far = (candidates.first() else return []).draft.losses.lessons
  var trials = candidates.map(candidate => candidate.draft), agenda = today, days_left = days
  while days_left > 0 or must_look_on(setting.academy, trials, today, agenda, so_far) {
    // Each candidate has a trial, which is a valid plan up to the end of this agenda's day.
    invariant agenda.is_within(setting.academy) and ends_with_its_day(setting.academy, agenda)
    invariant every trial in trials { trial.has_planned(setting, agenda) }

    if days_left > 0 { days_left -= 1 }
    agenda = next_agenda(setting, trials, agenda) else break
    for at in 0..trials.size {
      invariant every done in 0..at { trials[done].has_planned(setting, agenda) }
      invariant every later in at..trials.size { trials[later].is_ready_for(setting, agenda) }

      visits = trials[at].most_needed(setting, agenda)
      _ = trials[at].plan_day(setting, agenda, cautious, Wishes { visits })
    }
  }

  trials.map(trial => trial.losses)
}

// Puts first the candidates that would have the lowest losses. Among those, each way of filling
// the hangar takes its turn, since a visit looks costly at first and a narrow beam would drop it.
// But deep in a shutdown, caution comes first, since the minutes have to last beyond the forecast.
fn look_ahead(
  setting: Setting,
  candidates: [Candidate],
  today: Agenda,
  days: Size,
) -> List<Candidate> {
  proved require today.is_within(setting.academy) and ends_with_its_day(setting.academy, today)
  proved require every candidate in candidates { candidate.draft.has_planned(setting, today) }
  claim never panics
  claim terminates
  claim result.size == candidates.size
  claim every candidate in result {
    any given in candidates { identical(given, candidate) }
  }

  losses = forecast(setting, candidates, today, days)
  is_shut = stays_shut(setting.academy, today.day, days)
  var seen = Map<(Losses, List<Int>), Int>(), ranks = List<(Losses, Bool, Int, Size)>()
  for at, candidate in candidates {
    invariant every _, turns in seen { turns <= at }
    invariant ranks.size == at and every rank in ranks { rank.3 < at }

    edit turn = seen.get_or_insert((losses[at], candidate.draft.bays_free_on), 0)
    is_rash = is_shut and candidate.choice.tactic.preference != cautious.preference
    ranks.push((losses[at], is_rash, turn, at))
    turn += 1
  }

  ranks.sort()
  prove every rank in ranks { rank.3 < candidates.size }
  ranks.map(rank => candidates[rank.3])
}

// The rounds take up the lessons from the first one on, with no gap or overlap.
spec fn are_consecutive(academy: Academy, rounds: [Round]) -> Bool {
  every at, round in rounds {
    round.agenda.is_within(academy)
      and if at == 0 {
        round.agenda.first_lesson == 0
      } else {
        comes_next(rounds[at - 1].agenda, round.agenda)
      }
  }
}

// Each round has a best choice, and each choice's parent is in the round before.
spec fn can_be_traced(rounds: [Round]) -> Bool {
  every at, round in rounds {
    round.choices.size > 0
      and every choice in round.choices { at == 0 or choice.parent < rounds[at - 1].choices.size }
  }
}

fn best_steps(setting: Setting, rounds: [Round]) -> List<Step> {
  proved require are_consecutive(setting.academy, rounds) and can_be_traced(rounds)
  proved require rounds.last() is some(last)
    and last.agenda.end_lesson == setting.academy.lessons.size
  claim rules.is_valid(setting.academy, setting.matches, result)

  var winners = List<Choice>(), position = 0
  for round in reverse rounds {
    choice = round.choices[position]
    winners.push(choice)
    position = choice.parent
  }

  winners.reverse()
  var draft = Draft(setting.academy), steps = List<Step>()
  for at, round in rounds {
    invariant draft.steps == steps
    invariant if at < rounds.size {
      draft.is_ready_for(setting, rounds[at].agenda)
    } else {
      draft.has_planned(setting, rounds[at - 1].agenda)
    }

    Choice { tactic, first_in, .. } = winners[at]
    steps.append(draft.plan_day(setting, round.agenda, tactic, Wishes { visits: first_in }))
  }

  steps
}

// The backlog from a shutdown or a long booking takes weeks of early visits to avoid. So the look
// ahead is longer while this many lessons are at risk within so many days. These were tuned on
// made-up terms. A longer look did worse, and one that's always this long wastes many minutes.
const backlog_lessons = 8
const backlog_notice = 35
const backlog_look = 23

fn backlog_is_near(at_risk: [Day], today: Day) -> Bool {
  next = at_risk.partition_point(day => day < today)
  at_risk.get(next + backlog_lessons - 1) is some(day) and day <= today + backlog_notice
}

// `at_risk` has the day of each lesson that an earlier search canceled, in order.
pub fn stagger(
  academy: Academy,
  matches: [List<Size>],
  width: Width = default_width,
  days_ahead: Size = 0,
  at_risk: [Day] = [],
  marks: Marks = Set(),
) -> List<Step> {
  proved require rules.matches_fit(academy, matches)
  claim never panics
  claim terminates
  claim rules.is_valid(academy, matches, result)

  first_lesson = academy.lessons.first() else return []
  setting = Setting(academy, matches, marks)
  var beam: List<Draft> = [Draft(academy)], rounds = List<Round>()
  var agenda = agenda_for(academy, first_lesson.day, 0)
  loop {
    // Every draft in the beam is a valid plan for the lessons before this agenda's.
    invariant every draft in beam { draft.is_ready_for(setting, agenda) }
    invariant are_consecutive(academy, rounds) and can_be_traced(rounds)
    invariant beam.size > 0
    invariant if rounds.last() is some(last) {
      comes_next(last.agenda, agenda) and last.choices.size == beam.size
    } else {
      agenda.first_lesson == 0
    }

    // Half of the beam pays for looking up to twice as far.
    looks_further = width > 1 and days_ahead < backlog_look and backlog_is_near(at_risk, agenda.day)
    look = if looks_further { min(2 * days_ahead + 1, backlog_look) } else { days_ahead }
    room = if looks_further { width / 2 } else { width }
    var best = shortlist(setting, agenda, extend(setting, beam, agenda, look > 0), look, room)

    // The first tries stay in the running, since a move may use minutes that a later lesson needs.
    better = second_tries(setting, beam, agenda, best)
    if not better.is_empty() { best = shortlist(setting, agenda, better + best, look, room) }

    rounds.push(Round { agenda, choices: best.map(candidate => candidate.choice) })
    beam = best.map(candidate => candidate.draft)
    agenda = next_agenda(setting, beam, agenda) else break
  }

  best_steps(setting, rounds)
}

pub spec fn cancels_a_matched_lesson(matches: [List<Size>], steps: [Step]) -> Bool {
  any step in steps {
    step is :cancel(number) and number < matches.size and matches[number].size > 0
  }
}

// The days of the lessons that these steps cancel, leaving out those that no aircraft matches.
pub fn lessons_at_risk(academy: Academy, matches: [List<Size>], steps: [Step]) -> List<Day> {
  proved require rules.is_valid(academy, matches, steps) and rules.matches_fit(academy, matches)
  claim never panics
  claim result.is_empty() or rules.cancellations(steps) > 0
  claim if cancels_a_matched_lesson(matches, steps) { not result.is_empty() }

  var days = List<Day>()
  for step in steps {
    if step is :cancel(number) and not matches[number].is_empty() {
      days.push(academy.lessons[number].day)
    }
  }

  days
}

// A search for when `stagger` has canceled too many lessons. It trades width for a look ahead, so
// that it tries up to about three times as many days as a full beam of this width does.
pub fn search_further(
  academy: Academy,
  matches: [List<Size>],
  width: Width,
  at_risk: [Day],
  marks: Marks = Set(),
) -> List<Step> {
  proved require rules.matches_fit(academy, matches)
  claim never panics
  claim terminates
  claim rules.is_valid(academy, matches, result)

  // A wide enough beam becomes a look of 11 to 47 days, which reaches well past the end of a visit.
  // Any longer would be too slow beside a first search whose beam never filled.
  narrowing = min(width, (academy.hangar.inspection_days / 2 + 1).clamp(4, 16))
  stagger(academy, matches, width / narrowing, 3 * narrowing - 1, at_risk, marks)
}
