import /appeals { run }
import /src/scenario { Appeal, Scenario }
import ./helpers { appeal, daily_judge, days_of, run_settling, sittings, small }

test "a decision is written after the hearing, and is final when the time to appeal has passed" {
  report = run(small([appeal(0, 3)]))
  expect days_of(report, :decision_written) == [(12, 0)]
  expect days_of(report, :appealed_further) == []
  expect days_of(report, :decision_final) == [(17, 0)]
}

test "a further appeal puts off the final decision" {
  report = run(small([Appeal { ..appeal(), further_appeal_chance: 1.0 }]))
  expect days_of(report, :appealed_further) == [(15, 0)]
  expect days_of(report, :decision_final) == [(55, 0)]
}

test "with no time to appeal, a decision is final on the day that it's written" {
  var scenario = small([appeal()])
  scenario.procedure.days_to_appeal = 0
  expect days_of(run(scenario), :decision_final) == [(10, 0)]
}

test "an adjournment loses the day, and the appeal comes back to the same judge" {
  var scenario = small([Appeal { ..appeal(), adjournment_chance: 1.0 }, appeal(1)], last_day: 15)
  scenario.judges = [daily_judge(), daily_judge()]
  scenario.judges[0].sitting_days.retain(day => day != 7)
  report = run(scenario)
  expect sittings(report) == [(0, 0, 0), (1, 0, 1), (8, 0, 0), (15, 0, 0)]
  expect report.sittings.map(sitting => sitting.is_adjourned) == [true, false, true, true]
}

test "an appeal that settles gives up its hearing days, even if it's part heard" {
  report = run_settling(small([appeal(0, 9), appeal(), appeal()]), [(0, 2), (1, 1)])
  expect sittings(report) == [(0, 0, 0), (1, 0, 0), (2, 0, 2)]
  expect days_of(report, :settled) == [(1, 1), (2, 0)]
}

test "an appeal doesn't settle once its hearing has ended" {
  report = run_settling(small([appeal()]), [(0, each(1, 10, 12, 15, 30))])
  expect days_of(report, :settled) == []
  expect days_of(report, :decision_written) == [(10, 0)]
  expect days_of(report, :decision_final) == [(15, 0)]
}

test "a settlement chance is for a year, counted from day 0 for an older appeal" {
  waiting = Appeal { ..appeal(-5000), settlement_chance: 0.3 }
  var scenario = small(List.filled(10_000, waiting), last_day: 364)
  scenario.judges = []

  // Three standard deviations are about 140.
  expect 2860 <= days_of(run(scenario), :settled).size <= 3140
}

test "the seed decides the luck" {
  scenario = small(List.filled(50, Appeal { ..appeal(), adjournment_chance: 0.5 }))
  expect run(scenario) == run(scenario)
  expect run(scenario) != run(Scenario { ..scenario, seed: 2 })
}
