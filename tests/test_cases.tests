import /appeals { run }
import /src/scenario { Appeal, Question }
import ./helpers { appeal, daily_judge, days_of, grouped, raising, rulings, run_settling, sittings }

test "with no test case, each appeal argues its question again" {
  report = run(grouped(:no_test_case, [raising([0]), raising([0]), raising([0], 50)]))
  expect report.sittings.size == 9
  expect days_of(report, :chosen_as_lead) == [] and days_of(report, :question_decided) == []
}

test "the oldest appeal of a group is its test case, and is heard before older appeals" {
  report = run(grouped(:test_case, [appeal(-9), raising([0], -5), raising([0])]))
  expect days_of(report, :chosen_as_lead) == [(0, 1)]
  expect sittings(report)[..5] == [(0, 0, 1), (1, 0, 1), (2, 0, 1), (3, 0, 0), (4, 0, 2)]
}

test "a test case is picked when the group is large enough, and a repeated question counts once" {
  var scenario = grouped(:test_case, [raising([0, 0]), raising([1], 2), raising([0], 4)])
  scenario.judges = []
  expect days_of(run(scenario), :chosen_as_lead) == [(4, 0)]
}

test "a group that fills late forms on its day, and heard appeals don't count toward it" {
  var scenario =
    grouped(:test_case_and_pause, [0, 0, 5, 5, 6, 6].map(day => raising([0], i32(day))))
  scenario.judges = [daily_judge(100)]
  scenario.questions = [Question { policy: :test_case_and_pause, group_size: 3, argument_days: 1 }]
  report = run(scenario)
  expect days_of(report, :chosen_as_lead) == [(6, 3)] and rulings(report) == [(23, 3, 0)]

  scenario.appeals.truncate(5)
  expect days_of(run(scenario), :chosen_as_lead) == []
}

test "a question is decided only after any further appeal, and then needn't be argued" {
  lead = Appeal { ..raising([0]), further_appeal_chance: 1.0 }
  report = run(grouped(:test_case, [lead, raising([0], 0), raising([0], 50), raising([0, 1], 60)]))
  expect days_of(report, :question_decided) == [(57, 0)]
  expect report.sittings.count(sitting => sitting.appeal == 2) == 3
  expect report.sittings.count(sitting => sitting.appeal == 3) == 3  // Two are for question 1.
}

test "a test case that settles is replaced that day, even by the last of its group" {
  report = run_settling(grouped(:test_case, [raising([0]), raising([0])]), [(0, 1)])
  expect days_of(report, :chosen_as_lead) == [(0, 0), (1, 1)]
  expect days_of(report, :question_decided) == [(18, 1)]
}

test "if a whole group settles, its question waits for a new group" {
  var scenario =
    grouped(:test_case, [raising([0]), raising([0]), raising([0], 9), raising([0], 20)])
  scenario.judges = []
  expect days_of(run_settling(scenario, [(0, 5), (1, 5)]), :chosen_as_lead) == [(0, 0), (20, 2)]
}

test "an appeal may settle on a ruling, but only once all of its questions are decided" {
  var scenario =
    grouped(:test_case, [raising([0]), raising([0]), raising([0, 1]), appeal(), raising([0], 30)])
  scenario.judges[0].last_start = 0
  for edit each_appeal in scenario.appeals { each_appeal.settlement_chance_after_ruling = 1.0 }
  expect days_of(run(scenario), :settled) == [(17, 1), (30, 4)]
}
