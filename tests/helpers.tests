// Small scenarios, which each test adjusts.

import /src/luck
import /src/report { EventKind, Report }
import /src/scenario { Appeal, Day, Days, Judge, Policy, Procedure, Question, Scenario }
import /src/tribunal

pub fn appeal(filed: Day = 0, hearing_days: Days = 1) -> Appeal {
  Appeal { filed, hearing_days, writing_days: 10 }
}

// A judge who sits on every day from 0 to this one.
pub fn daily_judge(last_day: Int = 199) -> Judge {
  Judge { sitting_days: List.filled_by(last_day + 1, day => i32(day)) }
}

// One judge sits every day, and no notice is needed. A decision is final 15 days after the hearing,
// or 55 if it's appealed.
pub fn small(take appeals: List<Appeal>, last_day: Days = 100) -> Scenario {
  procedure = Procedure {
    notice_days: 0,
    adjournment_days: 7,
    days_to_appeal: 5,
    further_appeal_days: 40,
  }

  Scenario { seed: 1, last_day, procedure, judges: [daily_judge()], questions: [], appeals }
}

pub fn raising(questions: [Int], filed: Day = 0) -> Appeal { Appeal { ..appeal(filed), questions } }

// As `small`, with three questions. Each takes two days to argue, and two appeals make a group.
pub fn grouped(policy: Policy, take appeals: List<Appeal>, last_day: Days = 100) -> Scenario {
  question = Question { policy, group_size: 2, argument_days: 2 }
  Scenario { ..small(appeals, last_day), questions: List.filled(3, question) }
}

// An appeal that's filed on day 0, and is sure to be appealed further.
pub fn appealed(questions: [Int]) -> Appeal {
  Appeal { ..raising(questions), further_appeal_chance: 1.0 }
}

// Two judges sit on days 0 to 100, and a further appeal takes 20 days. Each of three questions has
// a test case and a pause, and takes a day to argue.
pub fn standard(take appeals: List<Appeal>, last_day: Days = 100) -> Scenario {
  var scenario = grouped(:test_case_and_pause, appeals, last_day)
  scenario.procedure.further_appeal_days = 20
  scenario.judges = List.filled(2, daily_judge(100))
  for edit question in scenario.questions { question.argument_days = 1 }
  scenario
}

// As `standard`, but further appeals bind.
pub fn binding(take appeals: List<Appeal>, last_day: Days = 100) -> Scenario {
  var scenario = standard(appeals, last_day)
  scenario.procedure.further_appeals_bind = true
  scenario
}

// Runs the scenario with settlements on chosen days, each given as (appeal, day).
pub fn run_settling(scenario: Scenario, settlements: [(Int, Int)]) -> Report {
  var lucks = luck.draw(scenario)
  for (number, day) in settlements { lucks[number].settles_on = day }
  tribunal.simulate_days(scenario, lucks)
}

// Returns the events of one kind, each as (day, appeal).
pub fn days_of(report: Report, kind: EventKind) -> List<(Int, Int)> {
  report.events.filter(event => event.kind == kind).map(event => (event.day, Int(event.appeal)))
}

// Returns the events of a kind that's about a question, each as (day, appeal, question).
fn question_events(report: Report, kind: EventKind) -> List<(Int, Int, Int)> {
  report.events.filter(event => event.kind == kind).map(event => {
    (event.day, Int(event.appeal), Int(event.question else panic("no question")))
  })
}

pub fn picks(report: Report) -> List<(Int, Int, Int)> { question_events(report, :chosen_as_lead) }

pub fn rulings(report: Report) -> List<(Int, Int, Int)> {
  question_events(report, :question_decided)
}

// Returns each sitting as (day, judge, appeal).
pub fn sittings(report: Report) -> List<(Int, Int, Int)> {
  report.sittings.map(sitting => (sitting.day, Int(sitting.judge), Int(sitting.appeal)))
}

// Returns each hold as (appeal, question, lead).
pub fn holds(report: Report) -> List<(Int, Int, Int)> {
  report.waiting.flat_map(entry => {
    entry.holds.map(hold => (Int(entry.appeal), Int(hold.question), Int(hold.lead)))
  })
}
