import /appeals { run }
import /src/report { Hold }
import /src/scenario { Appeal, Days, Question, Scenario }
import ./helpers { appeal, daily_judge, days_of, grouped, holds, raising, run_settling, sittings }

fn pausing(take appeals: List<Appeal>, last_day: Days = 100) -> Scenario {
  grouped(:test_case_and_pause, appeals, last_day)
}

test "a group waits for its test case, and resumes in a wave with notice and shorter hearings" {
  var scenario = pausing([raising([0], -9), raising([0], -9), appeal(-9), raising([0], 8)])
  scenario.procedure.notice_days = 4
  report = run(scenario)
  expect days_of(report, :paused) == [(0, 1), (8, 3)]
  expect days_of(report, :question_decided) == [(17, 0)]
  expect days_of(report, :resumed) == [(17, 1), (17, 3)]
  expect sittings(report) == [(0, 0, 0), (1, 0, 0), (2, 0, 0), (3, 0, 2), (21, 0, 1), (22, 0, 3)]
}

test "a paused appeal is reported with its question and test case" {
  entry = run(pausing([raising([2]), raising([2])], last_day: 16)).waiting[1]
  expect entry.reason == :test_cases and entry.holds == [Hold { question: 2, lead: 0 }]
}

test "an appeal that two questions hold waits for the later one" {
  slow = Appeal { ..raising([1]), further_appeal_chance: 1.0 }
  var scenario = pausing([raising([0]), slow, raising([0, 1])])
  expect days_of(run(scenario), :question_decided) == [(17, 0), (60, 1)]
  expect days_of(run(scenario), :resumed) == [(60, 2)]
  scenario.last_day = 17
  expect holds(run(scenario)) == [(2, 1, 1)]
}

test "one appeal can lead two questions" {
  report = run(pausing([raising([0, 1]), raising([1, 0])]))
  expect days_of(report, :question_decided) == [(19, 0), (19, 0)]
  expect days_of(report, :resumed) == [(19, 1)]
}

test "an appeal whose hearing has begun isn't paused" {
  report = run(pausing([raising([0]), raising([0], 1), raising([0], 1)]))
  expect days_of(report, :chosen_as_lead) == [(1, 1)] and days_of(report, :paused) == [(1, 2)]
}

test "a replacement is one that's free to go, and the rest stay paused" {
  scenario = pausing([raising([0]), raising([1]), raising([0, 1]), raising([0]), raising([0])], 1)
  report = run_settling(scenario, [(0, 1)])
  expect days_of(report, :resumed) == [(1, 3)]
  expect holds(report) == [(2, 0, 3), (2, 1, 1), (4, 0, 3)]
}

test "a replacement that another question holds stays paused behind that one" {
  scenario = pausing([raising([0]), raising([1]), raising([0, 1]), raising([0, 1])], 1)
  report = run_settling(scenario, [(0, 1)])
  expect days_of(report, :resumed) == []
  expect holds(report) == [(2, 1, 1), (3, 0, 2), (3, 1, 1)]
}

test "replacements for three linked questions make no circle, and all are decided" {
  leads = [raising([0]), raising([1]), raising([2])]
  var scenario =
    pausing([leads[0], leads[1], leads[2], raising([0, 1]), raising([1, 2]), raising([2, 0])], 1)
  settlements = [(0, 1), (1, 1), (2, 1)]
  expect holds(run_settling(scenario, settlements)) == [(4, 1, 3), (5, 0, 3), (5, 2, 4)]
  scenario.last_day = 100
  report = run_settling(scenario, settlements)
  expect days_of(report, :question_decided) == [(20, 3), (20, 3), (37, 4)]
  expect report.waiting == []
}

test "a paused appeal can settle, and then doesn't resume" {
  report = run_settling(pausing([raising([0]), raising([0]), raising([0])]), [(1, 5)])
  expect days_of(report, :settled) == [(5, 1)] and days_of(report, :resumed) == [(17, 2)]
}

test "a pause that reaches its limit is released, and the test case still decides the question" {
  var scenario = pausing([raising([0], 2), raising([0], 2), raising([0], 13)])
  scenario.questions[0].longest_pause = 10
  report = run(scenario)
  expect days_of(report, :question_released) == [(12, 0)]
  expect days_of(report, :paused) == [(2, 1)] and days_of(report, :resumed) == [(12, 1)]
  expect days_of(report, :question_decided) == [(19, 0)]
}

test "a group size of 0 is as one of 1, so the limit runs from the first filing" {
  var scenario = pausing([raising([0], 5), raising([0], 8)])
  scenario.judges = [daily_judge(100)]
  scenario.questions = [
    Question { policy: :test_case_and_pause, group_size: 0, argument_days: 1, longest_pause: 10 },
  ]
  report = run(scenario)
  expect days_of(report, :chosen_as_lead) == [(5, 0)] and days_of(report, :paused) == [(8, 1)]
  expect days_of(report, :question_released) == [(15, 0)] and days_of(report, :resumed) == [(15, 1)]
  expect sittings(report) == [(5, 0, 0), (6, 0, 0), (15, 0, 1), (16, 0, 1)]
  expect days_of(report, :question_decided) == [(21, 0)]

  scenario.questions[0].group_size = 1
  expect run(scenario) == report
}

test "a replacement doesn't restart the limit, or pause a released group again" {
  var scenario = pausing(List.filled(4, raising([0])))
  scenario.judges = []
  scenario.questions[0].longest_pause = 10
  report = run_settling(scenario, [(0, 6), (1, 20)])
  expect days_of(report, :chosen_as_lead) == [(0, 0), (6, 1), (20, 2)]
  expect days_of(report, :resumed) == [(6, 1), (10, 2), (10, 3)]
  expect holds(report) == []
}

test "a release leaves an appeal paused behind its other question" {
  var scenario = pausing([raising([0]), raising([1]), raising([0, 1])])
  scenario.questions[1].longest_pause = 5
  expect days_of(run(scenario), :resumed) == [(17, 2)]
}

test "a question that's decided on the day of its limit isn't released" {
  var scenario = pausing([raising([0]), raising([0])])
  scenario.questions[0].longest_pause = 17
  expect days_of(run(scenario), :question_released) == []
}
