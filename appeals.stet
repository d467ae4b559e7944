// Simulates a tax tribunal's list, to show whether pausing similar appeals behind a test case
// shortens its backlog.

import ./src/history
import ./src/luck
import ./src/report { Report }
import ./src/scenario { Problem, Scenario }
import ./src/tribunal

// Runs the scenario, and reports how things stand at the end of its last day.
export fn run(scenario: Scenario) -> Report fails Problem {
  claim succeeds == scenario.is_valid()
  claim if succeeds { report.loses_no_appeal(result, scenario) }
  claim if succeeds { result.backlog_by_day.last() == result.waiting.size }
  claim if succeeds { history.is_in_order(result.events) }
  claim if succeeds { history.resumes_only_when_free(result.events) }
  claim if succeeds { history.hears_only_when_free(result.events, result.sittings) }
  claim if succeeds { history.shows_each_hold(result.events, result.waiting) }
  claim if succeeds { history.respects_leads(result.events) }
  claim if succeeds { history.waits_on_open_leads(result.events, result.waiting) }
  claim if succeeds {
    history.releases_only_at_limit(result.events, scenario.questions)
  }

  claim if succeeds {
    history.has_no_overdue_hold(result.events, result.waiting, scenario)
  }

  claim if succeeds {
    history.allows_time_to_appeal(result.events, scenario.procedure)
  }

  claim if succeeds { report.has_no_circle(result.waiting) }
  claim if succeeds { report.books_no_judge_twice(result.sittings) }
  claim if succeeds { report.keeps_to_calendars(result.sittings, scenario.judges) }
  claim if succeeds { report.keeps_each_judge(result.sittings) }

  scenario.validate()
  tribunal.simulate_days(scenario, luck.draw(scenario))
}

// Returns the message for a scenario that was refused.
export fn describe(problem: Problem) -> Text { "{problem}" }
