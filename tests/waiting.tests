import /appeals { run }
import /src/report { Age, Reason, Waiting }
import /src/scenario { Appeal, Judge }
import ./helpers { appeal, run_settling, small }

test "an appeal's reason follows it from filing to its final decision" {
  var scenario = small([Appeal { ..appeal(0, 2), further_appeal_chance: 1.0 }])
  scenario.procedure.notice_days = 3
  scenario.judges = [Judge { sitting_days: [5, 9] }]
  steps: List<(i32, Reason, Int?)> = [
    (2, :notice, 3),
    (3, :first_hearing_day, none),
    (5, :its_judge, 9),
    (9, :written_decision, 19),
    (18, :written_decision, 19),
    (19, :time_to_appeal, 24),
    (24, :further_appeal, 64),
    (63, :further_appeal, 64),
  ]
  for (day, reason, until) in steps {
    scenario.last_day = day
    judge: Size? = if day >= 5 { 0 } else { none }
    expect run(scenario).waiting
      == [Waiting { appeal: 0, age: day, reason, until, judge, holds: [] }]
  }

  scenario.last_day = 64
  expect run(scenario).waiting == []
}

test "an adjourned appeal waits for the adjournment, and then for a judge who may not come back" {
  var scenario = small([Appeal { ..appeal(), adjournment_chance: 1.0 }], last_day: 6)
  scenario.judges = [Judge { sitting_days: [0] }]
  expect run(scenario).waiting is [Waiting { reason: :adjournment, until: some(7), .. }]
  scenario.last_day = 7
  expect run(scenario).waiting is [Waiting { reason: :its_judge, until: none, judge: some(0), .. }]
}

test "the backlog's age is that of the appeals that have been filed and are still open" {
  var scenario =
    small([appeal(-500), appeal(-90), appeal(-20), appeal(1), appeal(9), appeal(11)], 10)
  scenario.judges = []
  expect run(scenario).age == Age { median: 30.0, mean: 130.0, oldest: 510 }

  report = run_settling(scenario, [(0, 3)])
  expect report.age == Age { median: 19.5, mean: 35.0, oldest: 100 }
  expect report.backlog_by_day == [3, 4, 4, 3, 3, 3, 3, 3, 3, 4, 4]
}

test "an empty backlog has no age" {
  report = run(small([], last_day: 0))
  expect report.age is none and report.backlog_by_day == [0]
}
