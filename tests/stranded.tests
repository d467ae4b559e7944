// Test cases whose judges' calendars end partway through their hearings.

import /appeals { run }
import /src/report { Event, Waiting }
import /src/scenario { Appeal, Days, Judge, Scenario }
import ./helpers { days_of, holds, raising, run_settling, sittings, standard }

// As `standard`, but judge 0 sits only on day 0. A question takes a day to argue, so no hearing
// that raises one can end then.
fn leaving(take appeals: List<Appeal>, last_day: Days = 100) -> Scenario {
  var scenario = standard(appeals, last_day)
  scenario.judges[0].sitting_days = [0]
  scenario
}

fn three_alike(last_day: Days = 100) -> Scenario { leaving(List.filled(3, raising([0])), last_day) }

test "a stranded test case is replaced, and goes on waiting for its judge" {
  report = run(three_alike())
  expect days_of(report, :chosen_as_lead) == [(0, 0), (1, 1)]
  expect days_of(report, :paused) == [(0, 1), (0, 2)]
  expect days_of(report, :resumed) == [(1, 1), (17, 2)]
  expect sittings(report) == [(0, 0, 0), (1, 1, 1), (2, 1, 1), (17, 1, 2)]
  expect days_of(report, :question_decided) == [(17, 1)]
  expect days_of(report, :decision_final) == [(17, 1), (32, 2)]
  expect report.waiting
    == [Waiting { appeal: 0, age: 100, reason: :its_judge, until: none, judge: 0, holds: [] }]
}

test "it's replaced on the day after its judge's last sitting day" {
  expect holds(run(three_alike(last_day: 0))) == [(1, 0, 0), (2, 0, 0)]
  expect holds(run(three_alike(last_day: 1))) == [(2, 0, 1)]
}

test "a test case isn't stranded if its judge sits again after the run's last day" {
  var scenario = three_alike()
  scenario.judges[0].sitting_days = each([0, 500], [500, 0])
  report = run(scenario)
  expect days_of(report, :chosen_as_lead) == [(0, 0)]
  expect report.waiting[0] is Waiting { appeal: 0, reason: :its_judge, until: some(500), .. }
  expect holds(report) == [(1, 0, 0), (2, 0, 0)]
}

test "a test case whose judge is long absent keeps its place, and the limit frees its group" {
  var scenario = three_alike()
  scenario.judges[0].sitting_days = [0, 5000]
  scenario.judges[1].sitting_days.retain(day => day >= 1)
  scenario.questions.truncate(1)
  scenario.questions[0].longest_pause = 30
  report = run(scenario)
  expect days_of(report, :chosen_as_lead) == [(0, 0)]
  expect days_of(report, :question_released) == [(30, 0)]
  expect days_of(report, :question_decided) == []
  expect sittings(report) == [(0, 0, 0), (30, 1, 1), (31, 1, 1), (32, 1, 2), (33, 1, 2)]
  expect days_of(report, :decision_final) == [(46, 1), (48, 2)]
  expect report.waiting
    == [Waiting { appeal: 0, age: 100, reason: :its_judge, until: 5000, judge: 0, holds: [] }]
}

test "a test case isn't stranded if its hearing ends on its judge's last day" {
  var scenario = three_alike()
  scenario.judges[0].sitting_days = [0, 1]
  report = run(scenario)
  expect days_of(report, :chosen_as_lead) == [(0, 0)]
  expect days_of(report, :question_decided) == [(16, 0)]
}

test "replacing a stranded test case doesn't restart the limit" {
  var scenario = three_alike()
  scenario.questions[0].longest_pause = 10
  report = run(scenario)
  expect days_of(report, :chosen_as_lead) == [(0, 0), (1, 1)]
  expect days_of(report, :question_released) == [(10, 1)]
  expect days_of(report, :resumed) == [(1, 1), (10, 2)]
  expect sittings(report)[3..] == [(10, 1, 2), (11, 1, 2)]
  expect days_of(report, :question_decided) == [(17, 1)]
}

test "replacing a stranded test case doesn't pause a released group again" {
  var scenario = three_alike()
  scenario.questions[0].longest_pause = 2
  scenario.judges = [Judge { sitting_days: [5] }]
  report = run(scenario)
  expect days_of(report, :chosen_as_lead) == [(0, 0), (6, 1)]
  expect days_of(report, :paused) == [(0, 1), (0, 2)] and holds(report) == []
}

test "with nobody to replace a stranded test case, its question waits for a new group" {
  var scenario = leaving([raising([0]), raising([0], 20), raising([0], 20)])
  scenario.questions[0].group_size = 1
  report = run(scenario)
  expect days_of(report, :chosen_as_lead) == [(0, 0), (20, 1)]
  expect days_of(report, :paused) == [(20, 2)]
  expect days_of(report, :question_decided) == [(36, 1)]
}

test "a new group gets its own limit, even if the stranded test case settles as it forms" {
  var scenario = leaving([raising([0]), raising([0], 20), raising([0], 20)])
  scenario.questions[0].group_size = 1
  scenario.questions[0].longest_pause = 10
  expect days_of(run_settling(scenario, [(0, 20)]), :question_released) == [(30, 1)]
}

test "a stranded test case is replaced for each question that it leads" {
  report = run(leaving([raising([0, 1]), raising([0]), raising([1])]))
  expect report.events.filter(event => event.kind == :chosen_as_lead) == [
    Event { day: 0, kind: :chosen_as_lead, appeal: 0, question: 0 },
    Event { day: 0, kind: :chosen_as_lead, appeal: 0, question: 1 },
    Event { day: 1, kind: :chosen_as_lead, appeal: 1, question: 0 },
    Event { day: 1, kind: :chosen_as_lead, appeal: 2, question: 1 },
  ]
  expect days_of(report, :question_decided) == [(17, 1), (19, 2)]
}

test "a stranded test case's replacement stays paused behind its other question" {
  report = run(leaving([raising([0]), raising([1]), raising([0, 1])]))
  expect days_of(report, :chosen_as_lead) == [(0, 0), (0, 1), (1, 2)]
  expect days_of(report, :resumed) == [(16, 2)]
  expect sittings(report)[3..] == [(16, 1, 2), (17, 1, 2)]
  expect days_of(report, :question_decided) == [(16, 1), (32, 2)]
}

test "a stranded appeal may settle on the ruling" {
  var scenario = three_alike()
  scenario.appeals[0].settlement_chance_after_ruling = 1.0
  report = run(scenario)
  expect days_of(report, :settled) == [(17, 0)] and report.waiting == []
}

test "a stranded test case is replaced once, whether it settles that day or later" {
  day = each(1, 2)
  report = run_settling(three_alike(), [(0, day)])
  expect days_of(report, :settled) == [(day, 0)]
  expect days_of(report, :chosen_as_lead) == [(0, 0), (1, 1)]
}

test "a stranded test case is replaced where nobody is paused" {
  var scenario = three_alike()
  scenario.questions[0].policy = :test_case
  report = run(scenario)
  expect days_of(report, :chosen_as_lead) == [(0, 0), (1, 2)] and days_of(report, :paused) == []
  expect days_of(report, :question_decided) == [(18, 2)]
}

test "a stranded test case is replaced without waiting for its adjournment to end" {
  var scenario = three_alike(last_day: 1)
  scenario.appeals[0].adjournment_chance = 1.0
  report = run(scenario)
  expect holds(report) == [(2, 0, 1)]
  expect report.waiting[0] is Waiting { appeal: 0, reason: :adjournment, until: some(7), .. }
}

test "the longest run has a backlog for each day, and only the stranded appeal is left" {
  report = run(three_alike(last_day: 36_500))
  expect report.backlog_by_day.size == 36_501
  expect report.waiting.map(entry => entry.appeal) == [0]
}
