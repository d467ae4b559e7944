// What's proved of every report.

import ./calendars { Diary }
import ./docket { Sitting }
import ./history
import ./report { Event, Report, Waiting }
import ./scenario { Judge, Scenario }

part report_rules, lemmas/circles

// NOTES.md's rules 1 to 8 in order, and then three that have no number.
pub spec fn are_kept(outcome: Report, scenario: Scenario) -> Bool {
  keeps_pauses(outcome, scenario)
    and waits_can_end(outcome)
    and keeps_to_judges(outcome, scenario)
    and picks_and_decides_rightly(outcome, scenario)
    and accounts_for_each_appeal(outcome, scenario)
    and keeps_closed(outcome)
    and waits_on_no_stranded_lead(outcome, scenario)
    and history.allows_time_to_appeal(outcome.events, scenario.procedure)
    and history.sends_back_once(outcome.events)
    and history.is_in_order(outcome.events)
}

spec fn diary(outcome: Report, scenario: Scenario) -> Diary {
  Diary { judges: scenario.judges, sittings: outcome.sittings }
}

// Rule 1. A paused appeal neither resumes nor is heard until each of its holds has ended, and a
// question is released on the day of its limit and no other. Settling ends its holds too, so this
// relies on `keeps_closed`.
spec fn keeps_pauses(outcome: Report, scenario: Scenario) -> Bool {
  history.resumes_only_when_free(outcome.events)
    and history.hears_only_when_free(outcome.events, outcome.sittings)
    and history.releases_only_at_limit(outcome.events, diary(outcome, scenario), scenario.questions)
    and history.has_no_overdue_hold(
      outcome.events,
      diary(outcome, scenario),
      outcome.waiting,
      scenario,
    )
}

// Rule 2. No appeal waits in a circle, or for a test case that has closed or been sent back, or for
// a question that has been decided.
spec fn waits_can_end(outcome: Report) -> Bool {
  has_no_circle(outcome.waiting) and history.waits_on_open_leads(outcome.events, outcome.waiting)
}

// Rules 3 and 4.
spec fn keeps_to_judges(outcome: Report, scenario: Scenario) -> Bool {
  keeps_each_judge(outcome.sittings, outcome.events)
    and books_no_judge_twice(outcome.sittings)
    and keeps_to_calendars(outcome.sittings, scenario.judges)
}

// Rule 5.
spec fn picks_and_decides_rightly(outcome: Report, scenario: Scenario) -> Bool {
  history.picks_only_unheard(outcome.events, outcome.sittings)
    and history.respects_leads(outcome.events, diary(outcome, scenario))
    and history.replaces_no_heard_lead(outcome.events, outcome.waiting)
    and history.decides_rightly(outcome.events, scenario.procedure, scenario.appeals)
}

// Rule 6.
spec fn accounts_for_each_appeal(outcome: Report, scenario: Scenario) -> Bool {
  loses_no_appeal(outcome, scenario)
    and history.shows_each_hold(outcome.events, outcome.waiting)
    and outcome.backlog_by_day.last() == outcome.waiting.size
}

// Rule 7.
spec fn keeps_closed(outcome: Report) -> Bool {
  history.leaves_closed_alone(outcome.events)
    and history.hears_only_while_open(outcome.events, outcome.sittings)
}

// Rule 8, on the last day. `review_questions` claims it of the docket on every day.
spec fn waits_on_no_stranded_lead(outcome: Report, scenario: Scenario) -> Bool {
  every entry in outcome.waiting {
    every hold in entry.holds {
      not (history.is_part_heard(outcome.waiting, hold.lead)
        and diary(outcome, scenario).has_lost_judge(hold.lead, scenario.last_day))
    }
  }
}
