// Further appeals that settle the law for other cases.

import /appeals { run }
import /src/scenario { Policy, Scenario }
import ./helpers {
  appeal, appealed, binding, days_of, holds, raising, rulings, run_settling, sittings,
}

fn far_apart(policy: Policy = :no_test_case) -> Scenario {
  var scenario = binding([appealed([0]), raising([0], 40)])
  scenario.questions[0].policy = policy
  scenario
}

test "a further appeal decides a question that has no test case, under every policy" {
  report = run(far_apart(each(Policy.all)))
  expect days_of(report, :decision_final) == [(36, 0), (55, 1)]
  expect rulings(report) == [(36, 0, 0)]
  expect sittings(report) == [(0, 0, 0), (1, 0, 0), (40, 0, 1)]
}

test "an ordinary appeal decides nothing unless it's appealed further, and that binds" {
  var scenario = far_apart()
  if each(true, false) {
    scenario.procedure.further_appeals_bind = false
  } else {
    scenario.appeals[0].further_appeal_chance = 0.0
  }

  report = run(scenario)
  expect rulings(report) == []
  expect sittings(report) == [(0, 0, 0), (1, 0, 0), (40, 0, 1), (41, 0, 1)]
}

test "a further appeal decides its questions in order, whichever it leads, and each only once" {
  report = run(binding([appealed([2, 0, 1, 2]), raising([1])]))
  expect rulings(report) == [(38, 0, 0), (38, 0, 1), (38, 0, 2)]

  var scenario = binding([appealed([0]), appealed([0, 1])])
  scenario.questions[0].policy = :no_test_case
  expect rulings(run(scenario)) == [(36, 0, 0), (37, 1, 1)]
}

fn overtaken() -> Scenario { binding([appealed([0]), raising([0], 30), raising([0], 30)]) }

test "an overtaken test case goes on, and doesn't decide its question again" {
  report = run(overtaken())
  expect days_of(report, :chosen_as_lead) == [(30, 1)]
  expect rulings(report) == [(36, 0, 0)]
  expect days_of(report, :resumed) == [(36, 2)]
  expect sittings(report)[2..] == [(30, 0, 1), (31, 0, 1), (36, 0, 2)]
  expect days_of(report, :decision_final) == [(36, 0), (46, 1), (51, 2)]
}

test "an overtaken test case may settle on the ruling, and isn't replaced" {
  var scenario = overtaken()
  for edit judge in scenario.judges { judge.sitting_days = [0, 1, 50] }
  scenario.appeals[1].settlement_chance_after_ruling = 1.0
  report = run(scenario)
  expect days_of(report, :settled) == [(36, 1)]
  expect days_of(report, :chosen_as_lead) == [(30, 1)]
  expect sittings(report)[2..] == [(50, 0, 2)]
}

test "a test case that's lost on the day of the ruling, or later, isn't replaced" {
  var scenario = overtaken()
  for edit judge in scenario.judges { judge.sitting_days = [0, 1, 35] }
  for report in [run(scenario), run_settling(scenario, [(1, each(36, 37))])] {
    expect days_of(report, :chosen_as_lead) == [(30, 1)]
    expect days_of(report, :resumed) == [(36, 2)]
  }
}

test "an appeal stays paused behind a question that the further appeal didn't raise" {
  report = run(binding([appealed([0]), raising([0], 30), raising([1], 30), raising([0, 1], 30)]))
  expect rulings(report) == [(36, 0, 0), (46, 2, 1)]
  expect days_of(report, :resumed) == [(46, 3)]
  expect sittings(report).filter(sitting => sitting.2 == 3) == [(46, 0, 3)]
}

test "an overtaken test case keeps its priority and its other question, and isn't paused" {
  var scenario = binding([appealed([0]), appeal(30), raising([0, 1, 2], 30)])
  scenario.appeals.append([raising([0], 30), raising([1], 30), raising([2], 40)])
  scenario.judges = [scenario.judges[0]]
  scenario.judges[0].sitting_days.retain(day => day < 2 or day >= 50)
  report = run(scenario)
  expect days_of(report, :paused) == [(30, 3), (30, 4), (40, 5)]
  expect sittings(report)[2..6] == [(50, 0, 2), (51, 0, 2), (52, 0, 2), (53, 0, 1)]
  expect rulings(report) == [(36, 0, 0), (67, 2, 1), (67, 2, 2)]
}

test "an overtaken test case keeps its other holds, and gets no new one" {
  var scenario = binding([appealed([1]), raising([0], 30), raising([0, 1, 2], 30)], last_day: 40)
  scenario.appeals.append([raising([0, 1], 30), raising([2], 40)])
  report = run(scenario)
  expect days_of(report, :chosen_as_lead) == [(30, 1), (30, 2), (40, 4)]
  expect rulings(report) == [(36, 0, 1)]
  expect holds(report) == [(2, 0, 1), (3, 0, 1)]
}
