// Simulates a tax tribunal's list, to show whether pausing similar appeals behind a test case
// shortens its backlog.

import ./src/luck
import ./src/report { Report }
import ./src/rules
import ./src/scenario { Problem, Scenario }
import ./src/tribunal

// Runs the scenario, and reports how things stand at the end of its last day.
export fn run(scenario: Scenario) -> Report fails Problem {
  claim succeeds == scenario.is_valid()
  claim if succeeds { rules.are_kept(result, scenario) }

  // Each day takes time and memory, so no run covers more than a century.
  claim if succeeds {
    result.backlog_by_day.size == scenario.last_day + 1 <= 36_501
  }

  scenario.validate()
  tribunal.simulate_days(scenario, luck.draw(scenario))
}

// Returns the message for a scenario that was refused.
export fn describe(problem: Problem) -> Text { "{problem}" }
