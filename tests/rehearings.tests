// Appeals that are sent back to be heard again.

import /appeals { run }
import /src/report { Event, Waiting }
import /src/scenario { Appeal, Days, Scenario }
import ./helpers { appeal, appealed, binding, days_of, diary, raising, rulings }

fn doomed(questions: [Int]) -> Appeal { Appeal { ..appealed(questions), send_back_chance: 1.0 } }

fn not_binding(take appeals: List<Appeal>) -> Scenario {
  var scenario = binding(appeals)
  scenario.procedure.further_appeals_bind = false
  scenario
}

fn with_notice(last_day: Days = 100) -> Scenario {
  var scenario = binding([doomed([])], last_day)
  scenario.procedure.notice_days = 3
  scenario
}

test "an appeal that's sent back stays open, and another judge hears it and decides it for good" {
  report = run(with_notice())
  expect diary(report) == [(3, 0, 0), (41, 1, 0)]
  expect report.events.map(event => (event.day, event.kind)) == [
    (13, :decision_written),
    (18, :appealed_further),
    (38, :sent_back),
    (51, :decision_written),
    (56, :decision_final),
  ]
  expect report.backlog_by_day == List.filled(56, 1) + List.filled(45, 0)
}

test "it keeps its age, gets fresh notice, and has no judge until its rehearing" {
  expect run(with_notice(last_day: 38)).waiting
    == [Waiting { appeal: 0, age: 38, reason: :notice, until: 41, judge: none, holds: [] }]
  expect run(with_notice(last_day: 41)).waiting
    == [Waiting { appeal: 0, age: 41, reason: :written_decision, until: 51, judge: 1, holds: [] }]
}

test "its first judge takes the next appeal, and it waits if no other judge will start it" {
  var scenario = binding([doomed([]), appeal(35)])
  scenario.judges[1].last_start = 30
  report = run(scenario)
  expect days_of(report, :sent_back) == [(35, 0)]
  expect diary(report) == [(0, 0, 0), (35, 0, 1)]
  expect report.waiting
    == [Waiting { appeal: 0, age: 100, reason: :rehearing, until: none, judge: none, holds: [] }]
}

test "it decides just the question that it leads, and doesn't count toward another's group" {
  report = run(not_binding([doomed([0, 1]), raising([0]), raising([1], 37)]))
  expect days_of(report, :sent_back) == [(37, 0)] and rulings(report) == [(37, 0, 0)]
  expect days_of(report, :chosen_as_lead) == [(0, 0)] and days_of(report, :resumed) == [(37, 1)]
  expect diary(report)
    == [(0, 0, 0), (1, 0, 0), (2, 0, 0), (37, 0, 1), (37, 1, 0), (38, 0, 2), (38, 1, 0), (39, 0, 2)]
  expect days_of(report, :decision_final) == [(52, 1), (53, 0), (54, 2)]
}

test "it's neither picked as a test case nor paused" {
  report = run(not_binding([doomed([0, 1]), raising([0]), raising([1], 37), raising([1], 37)]))
  expect days_of(report, :chosen_as_lead) == [(0, 0), (37, 2)]
  expect days_of(report, :paused) == [(0, 1), (37, 3)]
  expect diary(report).filter(sitting => sitting.2 == 0)[3..] == [(37, 1, 0), (38, 1, 0)]
}

test "it may settle on its own ruling" {
  var scenario = not_binding([doomed([0]), raising([0])])
  scenario.appeals[0].settlement_chance_after_ruling = 1.0
  report = run(scenario)
  expect report.events.filter(event => event.day == 36) == [
    Event { day: 36, kind: :sent_back, appeal: 0, question: none },
    Event { day: 36, kind: :question_decided, appeal: 0, question: 0 },
    Event { day: 36, kind: :resumed, appeal: 1, question: none },
    Event { day: 36, kind: :settled, appeal: 0, question: none },
  ]
  expect diary(report) == [(0, 0, 0), (1, 0, 0), (36, 0, 1)]
  expect days_of(report, :decision_final) == [(51, 1)]
}
