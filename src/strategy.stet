// The settings of a beam search. search.stet says which ones each of the two searches uses.
import ./academy { Day }

pub type Width = Int where 1 <= it

pub data Strategy {
  width: Width,  // how many drafts are kept each day
  look_ahead: LookAhead? = none,
  // Even a first try makes its moves. Otherwise only a retry does.
  always_makes_moves: Bool = false,
  // The last bay is also offered to aircraft that the queue would pass over.
  tries_rival_queues: Bool = false,
  // A tie goes to the draft whose latest visit ends sooner. Otherwise it only does on idle days.
  is_always_prompt: Bool = false,
}

pub data LookAhead {
  days: Size,
  days_at_risk: List<Day> = [],  // the day of each lesson that an earlier search canceled, in order
}
