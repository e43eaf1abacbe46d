// These tests run the real main on a simulated machine.
import glue
import sim
import server/scenarios { CommandResult, run_command }
import ./academy { Aircraft, Hangar, Lesson }
import ./old_module { OldModule }

const week: [u8] = embed "../examples/week.json"

const week_summary = """
  Summary
                                  Old  New
  Lessons flown                     9   11
  Lessons canceled                  3    1
  Hangar visits                     1    3
  Most falling due in 7 days        3    3
  Days waiting for a bay            3    1
  Minutes left unflown at visits    0  120

  New plan: assignments
  """

fn with_tool(scene: fn()) {
  scenarios.run(main, autostart: false, files: [("week.json", week.utf8_lossy())], scene)
}

test "both plans are listed for an academy in a file or on standard input" with scenarios {
  with_tool(() => {
    expected = run_command("week.json")
    expect expected.exit_code == 0 and expected.stdout.starts_with(week_summary)
    expect expected.stdout.contains("\nOld plan: assignments\n")
    expect run_command("", input: week.utf8_lossy()) == expected
  })
}

test "input that's missing or wrong is refused" with scenarios {
  with_tool(() => {
    expect run_command("x")
      == CommandResult { exit_code: 2, stderr: "stagger: \"x\": no such file or folder\n" }
    expect run_command("", input: `{}`)
      == CommandResult { exit_code: 2, stderr: "stagger: \"hangar\": is needed\n" }
  })
}

const double_booked = `
  {
    "hangar": {"bays": 1, "inspection_days": 2},
    "aircraft": [
      {"registration": "ET-AAA", "logged_minutes": 9000, "limit_minutes": 12000,
       "interval_minutes": 6000, "bookings": [{"from": "2027-01-12", "back_on": "2027-01-15"}]},
      {"registration": "ET-AAB", "logged_minutes": 9000, "limit_minutes": 12000,
       "interval_minutes": 6000, "bookings": [{"from": "2027-01-14", "back_on": "2027-01-16"}]}
    ],
    "lessons": [{"id": "mon", "date": "2027-01-11", "start": "08:00", "minutes": 60}]
  }
  `

test "bookings that need more bays than there are get no report" with scenarios {
  with_tool(() => {
    expect run_command("", input: double_booked) == CommandResult {
      exit_code: 2,
      stderr: "stagger: bookings need more bays than the hangar has on 2027-01-14\n",
    }
  })
}

test "a registration that's listed twice gets no report" with scenarios {
  with_tool(() => {
    source = week.utf8_lossy().replace("ET-AAB", "et-aaa ")
    expect run_command("", input: source)
      == CommandResult { exit_code: 2, stderr: "stagger: aircraft et-aaa  is listed twice\n" }
  })
}

const overlapping_bookings = `
  {
    "hangar": {"bays": 1, "inspection_days": 2},
    "aircraft": [
      {"registration": "ET-AAA", "logged_minutes": 0, "limit_minutes": 6000,
       "interval_minutes": 6000,
       "bookings": [{"from": "2027-01-14", "back_on": "2027-01-16", "needs_bay": false},
                    {"from": "2027-01-12", "back_on": "2027-01-15"}]}
    ],
    "lessons": [{"id": "nav-1", "date": "2027-01-11", "start": "08:00", "minutes": 60}]
  }
  `

test "an aircraft whose bookings overlap gets no report" with scenarios {
  with_tool(() => {
    expect run_command("", input: overlapping_bookings) == CommandResult {
      exit_code: 2,
      stderr: "stagger: aircraft ET-AAA has a booking from 2027-01-14 that overlaps another\n",
    }
  })
}

test "a priority that isn't true or false gets no report" with scenarios {
  with_tool(() => {
    source = week.utf8_lossy().replace(`"nav-1"`, `"nav-1", "priority": "yes"`)
    outcome = run_command("", input: source)
    expect outcome.exit_code == 2 and outcome.stdout == "" and outcome.stderr.contains("priority")
  })
}

test "a beam has to hold at least one draft" with scenarios {
  with_tool(() => {
    refused = run_command("--beam-width 0 week.json")
    expect refused.exit_code == 2 and refused.stdout == "" and refused.stderr.contains("beam-width")
    expect run_command("--beam-width 1 week.json").exit_code == 0
  })
}

test "an empty academy has an empty plan" with scenarios {
  with_tool(() => {
    empty = `{"hangar": {"bays": 0, "inspection_days": 1}, "aircraft": [], "lessons": []}`
    expect run_command("", input: empty).stdout.contains("New plan: assignments: none\n")
  })
}

test "nothing is planned if the matching fails" with scenarios {
  OldModule.match_equipment.answer_next(:failed(glue.LibraryError { message: "KeyError" }))
  with_tool(() => {
    expect run_command("week.json") == CommandResult {
      exit_code: 1,
      stderr: "stagger: the old module's matching failed: KeyError\n",
    }
  })
}

test "a new plan is still made if the old planner fails" with scenarios {
  OldModule.least_flown_plan.answer_next(:failed(glue.LibraryError { message: "KeyError" }))
  with_tool(() => {
    outcome = run_command("week.json")
    expect outcome.exit_code == 0 and outcome.stdout.contains("made no plan: KeyError\n")
  })
}

// A call of foreign code panics if its process dies, as it may when memory runs out.
type DyingPython { survives_matching: Bool }

DyingPython is OldModule {
  fn match_equipment(self, _fleet: [Aircraft], lessons: [Lesson]) -> OldModule.match_equipment {
    if not @survives_matching { panic("the library's process ended") }
    :ok(List.filled(lessons.size, [0]))
  }

  fn least_flown_plan(
    self,
    _hangar: Hangar,
    _fleet: [Aircraft],
    _lessons: [Lesson],
  ) -> OldModule.least_flown_plan {
    panic("the library's process ended")
  }
}

test "nothing is planned if Python dies in the matching"
    with scenarios, OldModule = DyingPython { survives_matching: false } {
  sim.allow_panics(1)
  with_tool(() => {
    expect run_command("week.json") == CommandResult {
      exit_code: 1,
      stderr: "stagger: the old module's matching failed: it crashed\n",
    }
  })
}

test "a new plan is still made if Python dies in the old planner"
    with scenarios, OldModule = DyingPython { survives_matching: true } {
  sim.allow_panics(1)
  with_tool(() => {
    outcome = run_command("week.json")
    expect outcome.exit_code == 0 and outcome.stdout.contains("made no plan: it crashed\n")
  })
}
