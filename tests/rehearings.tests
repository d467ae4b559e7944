// Appeals that are sent back to be heard again.

import /appeals { run }
import /src/luck
import /src/report { Event, Waiting }
import /src/scenario { Appeal, Days, Judge, Scenario }
import ./helpers {
  appeal, appealed, binding, days_of, raising, rulings, run_settling, sittings, standard,
}

fn doomed(questions: [Int]) -> Appeal { Appeal { ..appealed(questions), send_back_chance: 1.0 } }

fn with_notice(last_day: Days = 100) -> Scenario {
  var scenario = standard([doomed([])], last_day)
  scenario.procedure.notice_days = 3
  scenario
}

test "an appeal that's sent back stays open, and another judge hears it and decides it for good" {
  report = run(with_notice())
  expect sittings(report) == [(3, 0, 0), (41, 1, 0)]
  expect report.events.map(event => (event.day, event.kind)) == [
    (13, :decision_written),
    (18, :appealed_further),
    (38, :sent_back),
    (51, :decision_written),
    (56, :decision_final),
  ]
  expect report.backlog_by_day == List.filled(56, 1) + List.filled(45, 0)
}

test "it keeps its age, gets fresh notice, and has no judge until its rehearing" {
  expect run(with_notice(last_day: 38)).waiting
    == [Waiting { appeal: 0, age: 38, reason: :notice, until: 41, judge: none, holds: [] }]
  expect run(with_notice(last_day: 41)).waiting
    == [Waiting { appeal: 0, age: 41, reason: :written_decision, until: 51, judge: 1, holds: [] }]
}

test "its first judge takes the next appeal, and it waits if no other judge will start it" {
  var scenario = standard([doomed([]), appeal(35)])
  scenario.judges[1].last_start = 30
  report = run(scenario)
  expect days_of(report, :sent_back) == [(35, 0)]
  expect sittings(report) == [(0, 0, 0), (35, 0, 1)]
  expect report.waiting
    == [Waiting { appeal: 0, age: 100, reason: :rehearing, until: none, judge: none, holds: [] }]
}

test "it decides just the question that it leads, and doesn't count toward another's group" {
  report = run(standard([doomed([0, 1]), raising([0]), raising([1], 37)]))
  expect days_of(report, :sent_back) == [(37, 0)] and rulings(report) == [(37, 0, 0)]
  expect days_of(report, :chosen_as_lead) == [(0, 0)] and days_of(report, :resumed) == [(37, 1)]
  expect sittings(report)
    == [(0, 0, 0), (1, 0, 0), (2, 0, 0), (37, 0, 1), (37, 1, 0), (38, 0, 2), (38, 1, 0), (39, 0, 2)]
  expect days_of(report, :decision_final) == [(52, 1), (53, 0), (54, 2)]
}

test "it's neither picked as a test case nor paused" {
  report = run(standard([doomed([0, 1]), raising([0]), raising([1], 37), raising([1], 37)]))
  expect days_of(report, :chosen_as_lead) == [(0, 0), (37, 2)]
  expect days_of(report, :paused) == [(0, 1), (37, 3)]
  expect sittings(report).filter(sitting => sitting.2 == 0)[3..] == [(37, 1, 0), (38, 1, 0)]
}

test "it may settle on its own ruling" {
  var scenario = standard([doomed([0]), raising([0])])
  scenario.appeals[0].settlement_chance_after_ruling = 1.0
  report = run(scenario)
  expect report.events.filter(event => event.day == 36) == [
    Event { day: 36, kind: :sent_back, appeal: 0, question: none },
    Event { day: 36, kind: :question_decided, appeal: 0, question: 0 },
    Event { day: 36, kind: :resumed, appeal: 1, question: none },
    Event { day: 36, kind: :settled, appeal: 0, question: none },
  ]
  expect sittings(report) == [(0, 0, 0), (1, 0, 0), (36, 0, 1)]
  expect days_of(report, :decision_final) == [(51, 1)]
}

test "it may settle on a ruling that came while it couldn't, or that comes before its rehearing" {
  var scenario = binding([appealed([0]), doomed([0])])
  scenario.questions[0].policy = :no_test_case
  scenario.appeals[1].settlement_chance_after_ruling = 1.0
  scenario.appeals[1].writing_days = 14
  report = run(scenario)
  expect rulings(report) == [(36, 0, 0)] and days_of(report, :sent_back) == [(40, 1)]
  expect days_of(report, :settled) == [(40, 1)]

  scenario = standard([doomed([0]), raising([0], 30), raising([0], 30)])
  scenario.appeals[0].settlement_chance_after_ruling = 1.0
  scenario.judges[1].sitting_days = []
  expect days_of(run(scenario), :settled) == [(46, 0)]
}

test "a further appeal that binds decides all of its questions, though it sends the case back" {
  report = run(binding([doomed([1, 0])]))
  expect rulings(report) == [(37, 0, 0), (37, 0, 1)]
  expect sittings(report)[3..] == [(37, 1, 0)]
}

test "only an appeal that's appealed further is sent back" {
  report = run(standard([Appeal { ..appeal(), send_back_chance: 1.0 }]))
  expect days_of(report, :sent_back) == [] and days_of(report, :decision_final) == [(15, 0)]
}

test "the day on which it would have settled before is forgotten" {
  expect days_of(run_settling(with_notice(), [(0, each(37, 38, 39, 41))]), :settled) == []
}

test "it settles on its new day, unless its rehearing has ended" (seed: u64) {
  var scenario = Scenario { ..with_notice(), seed }
  scenario.appeals[0].settlement_chance = 0.999_999_999_999
  fresh = luck.draw(scenario)[0].if_sent_back(scenario, 0, 38) else panic("not sent back")
  day = fresh.settles_on else panic("never settles")
  expect days_of(run_settling(scenario, [(0, 20)]), :settled)
    == if day <= 41 { [(day, 0)] } else { [] }
}

// Appeal 1 leads two questions, which puts it in the queue more than once. Nobody takes another
// appeal from there until day 50.
test "it has no priority from having been a test case" {
  var scenario = standard([appeal(), doomed([0, 1])])
  for edit question in scenario.questions { question.group_size = 1 }
  scenario.judges = [Judge { sitting_days: [0, 1, 2] }, Judge { sitting_days: [50, 51] }]
  report = run(scenario)
  expect days_of(report, :sent_back) == [(37, 1)]
  expect sittings(report)[3..] == [(50, 1, 0), (51, 1, 1)]
}

test "those that their first judge passes over keep their turns with the other judges" {
  var scenario = standard([doomed([]), appeal(), doomed([]), doomed([]), appeal(40), appeal(45)])
  scenario.appeals[0].writing_days = 18
  scenario.judges[1].sitting_days = [45, 46, 47, 48]
  scenario.judges[0].sitting_days.retain(day => day < 45)
  report = run(scenario)
  expect days_of(report, :sent_back) == [(37, 2), (38, 3), (43, 0)]
  expect sittings(report)[4..] == [(40, 0, 4), (45, 1, 0), (46, 1, 2), (47, 1, 3), (48, 1, 5)]
}

test "a rehearing stays with its judge, and may be stranded" {
  var scenario = standard([Appeal { ..doomed([]), hearing_days: 2 }])
  scenario.judges = [scenario.judges[0], Judge { sitting_days: [36] }, scenario.judges[1]]
  report = run(scenario)
  expect sittings(report) == [(0, 0, 0), (1, 0, 0), (36, 1, 0)]
  expect report.waiting
    == [Waiting { appeal: 0, age: 100, reason: :its_judge, until: none, judge: 1, holds: [] }]
}

test "with no notice and no waits, it's reheard on the day that its first decision is written" {
  var scenario = standard([doomed([])])
  scenario.procedure.days_to_appeal = 0
  scenario.procedure.further_appeal_days = 0
  report = run(scenario)
  expect sittings(report) == [(0, 0, 0), (10, 1, 0)]
  expect days_of(report, :sent_back) == [(10, 0)] and days_of(report, :decision_final) == [(20, 0)]
}
