// Calls the old Python module, legacy/dispatch.py. old_module.py answers the port.
import glue
import tasks
import ./academy { Academy, Aircraft, Hangar, Lesson }
import ./plan { Step }
import ./rules

pub port OldModule {
  match_equipment(fleet: [Aircraft], lessons: [Lesson]) within forever
    -> ok(List<List<Size>>) | failed(glue.LibraryError)

  least_flown_plan(hangar: Hangar, fleet: [Aircraft], lessons: [Lesson]) within forever
    -> ok(List<Step>) | failed(glue.LibraryError)
}

// A call panics if Python's process dies. This passes each call on, and makes that a failure.
pub data Isolated {}

const crashed = glue.LibraryError { message: "it crashed" }

pub Isolated is OldModule {
  fn match_equipment(self, fleet: [Aircraft], lessons: [Lesson]) -> OldModule.match_equipment {
    tasks.isolated(() => OldModule.match_equipment(fleet, lessons)) catch _ { :failed(crashed) }
  }

  fn least_flown_plan(
    self,
    hangar: Hangar,
    fleet: [Aircraft],
    lessons: [Lesson],
  ) -> OldModule.least_flown_plan {
    tasks.isolated(() => OldModule.least_flown_plan(hangar, fleet, lessons)) catch _ {
      :failed(crashed)
    }
  }
}

pub data Failed { reason: Text }

const no_answer = "it gave no usable answer"

// Returns the aircraft that are equipped for each lesson.
pub fn matches(academy: Academy) -> List<List<Size>> {
  claim if succeeds { rules.matches_fit(academy, result) }

  answer = match OldModule.match_equipment(academy.fleet, academy.lessons) {
    :ok(rows) => rows
    :failed(error) => fail Failed { reason: error.message }
    :timed_out | :canceled | :malformed => fail Failed { reason: no_answer }
  }

  if answer.size != academy.lessons.size {
    fail Failed { reason: "it didn't answer once for each lesson" }
  }

  if answer.any(row => row.any(aircraft => aircraft >= academy.fleet.size)) {
    fail Failed { reason: "it named an aircraft that doesn't exist" }
  }

  answer
}

// Nothing about this plan is trusted until it has been replayed.
pub fn least_flown_plan(academy: Academy) -> List<Step> {
  match OldModule.least_flown_plan(academy.hangar, academy.fleet, academy.lessons) {
    :ok(steps) => steps
    :failed(error) => fail Failed { reason: error.message }
    :timed_out | :canceled | :malformed => fail Failed { reason: no_answer }
  }
}
