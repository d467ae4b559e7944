// Test cases that the registry shortlists.

import /appeals { run }
import /src/scenario { Appeal, Days, Judge, Question, Scenario }
import ./helpers { days_of, holds, picks, raising, rulings, run_settling, sittings, standard }

// As `standard`, with just one judge, and a question for each shortlist.
fn shortlisted(
  shortlists: [List<Int>],
  take appeals: List<Appeal>,
  last_day: Days = 100,
) -> Scenario {
  var scenario = standard(appeals, last_day)
  scenario.judges.truncate(1)
  scenario.questions = shortlists.map(shortlist => Question { ..scenario.questions[0], shortlist })
  scenario
}

fn alike(count: Size) -> List<Appeal> { List.filled(count, raising([0])) }

test "the first appeal on the shortlist is the test case, and a repeat changes nothing" {
  report = run(shortlisted([[2, 1]], alike(3)))
  expect picks(report) == [(0, 2, 0)] and days_of(report, :paused) == [(0, 0), (0, 1)]
  expect sittings(report) == [(0, 0, 2), (1, 0, 2), (16, 0, 0), (17, 0, 1)]
  expect rulings(report) == [(16, 2, 0)]
  expect run(shortlisted([[2, 1, 2]], alike(3))) == report
}

test "a shortlisted appeal that has settled isn't picked" {
  var scenario = shortlisted([[2, 1]], alike(3))
  scenario.appeals[2].settlement_chance = 1.0
  report = run(scenario)
  expect days_of(report, :settled) == [(0, 2)] and picks(report) == [(0, 1, 0)]
}

test "a shortlist applies without a pause, and does nothing without a test case" {
  var scenario = shortlisted([[2, 1]], alike(3))
  scenario.questions[0].policy = :test_case
  expect sittings(run(scenario))
    == [(0, 0, 2), (1, 0, 2), (2, 0, 0), (3, 0, 0), (4, 0, 1), (5, 0, 1)]

  scenario.questions[0].policy = :no_test_case
  report = run(scenario)
  expect picks(report) == []
  expect sittings(report) == [(0, 0, 0), (1, 0, 0), (2, 0, 1), (3, 0, 1), (4, 0, 2), (5, 0, 2)]
}

test "a stranded test case is replaced from the shortlist, or by age if that has run out" {
  has_reserve = each(true, false)
  next = if has_reserve { 2 } else { 0 }
  var scenario = shortlisted([if has_reserve { [3, 2] } else { [3] }], alike(4))
  scenario.judges[0].sitting_days.retain(day => day >= 10)
  scenario.judges.insert(0, Judge { sitting_days: [0] })
  report = run(scenario)
  expect picks(report) == [(0, 3, 0), (1, next, 0)]
  expect days_of(report, :resumed)[0] == (1, next)
  expect sittings(report)[..3] == [(0, 0, 3), (10, 1, next), (11, 1, next)]
  expect rulings(report) == [(26, next, 0)]
}

test "nobody waits for a shortlisted appeal to be filed, and it unseats no test case" {
  report = run(shortlisted([[2]], alike(2) + [raising([0], 1)]))
  expect picks(report) == [(0, 0, 0)] and days_of(report, :paused) == [(0, 1), (1, 2)]
  expect rulings(report) == [(16, 0, 0)]
}

test "a shortlisted appeal is heard like any other until it's picked, and then can't be" {
  var scenario = shortlisted([[0, 3]], alike(1) + List.filled(3, raising([0], 5)))
  scenario.questions[0].group_size = 3
  report = run(scenario)
  expect sittings(report)[..4] == [(0, 0, 0), (1, 0, 0), (5, 0, 3), (6, 0, 3)]
  expect days_of(report, :decision_final)[0] == (16, 0)
  expect picks(report) == [(5, 3, 0)] and rulings(report) == [(21, 3, 0)]
}

test "a shortlisted appeal that another question holds is picked, and keeps that hold" {
  appeals = [raising([0]), raising([1]), raising([0, 1])]
  expect holds(run(shortlisted([[], [2]], appeals, last_day: 10))) == [(1, 1, 2), (2, 0, 0)]

  report = run(shortlisted([[], [2]], appeals))
  expect picks(report) == [(0, 0, 0), (0, 2, 1)]
  expect days_of(report, :resumed) == [(16, 2), (32, 1)]
  expect sittings(report)[2..] == [(16, 0, 2), (17, 0, 2), (32, 0, 1)]
  expect rulings(report) == [(16, 0, 0), (32, 2, 1)]
}

test "an appeal that's on two shortlists leads both questions" {
  report = run(shortlisted([[1], [1]], List.filled(2, raising([0, 1]))))
  expect picks(report) == [(0, 1, 0), (0, 1, 1)]
  expect sittings(report) == [(0, 0, 1), (1, 0, 1), (2, 0, 1), (17, 0, 0)]
  expect rulings(report) == [(17, 1, 0), (17, 1, 1)]
}

test "an appeal that wasn't filed for the first pick may be the replacement" {
  scenario = shortlisted([[3, 1]], alike(3) + [raising([0], 1)])
  expect picks(run_settling(scenario, [(1, 1)])) == [(0, 1, 0), (1, 3, 0)]
}

test "a shortlisted appeal isn't picked once it has been adjourned or sent back" {
  var scenario = shortlisted([[0]], alike(1) + List.filled(2, raising([0], 60)))
  scenario.appeals[0].adjournment_chance = each(0.0, 1.0)
  scenario.appeals[0].further_appeal_chance = 1.0
  scenario.appeals[0].send_back_chance = 1.0
  report = run(scenario)
  expect report.waiting[0].reason is :rehearing | :adjournment
  expect picks(report) == [(60, 1, 0)]
}

// Appeals 0 and 1 lead questions 0 and 1 until they settle. The rest raise both, and are filed on
// day 1, too late to be picked first.
fn crossed(shortlists: [List<Int>], count: Size, last_day: Days = 100) -> Scenario {
  appeals = [raising([0]), raising([1])] + List.filled(count, raising([0, 1], 1))
  var scenario = shortlisted(shortlists, appeals, last_day)
  for edit question in scenario.questions { question.group_size = 1 }
  scenario.judges[0].sitting_days.retain(day => day >= 10)
  scenario
}

test "a shortlisted appeal that would close a circle is passed over, and all are decided" {
  settlements = [(0, 2), (1, each(2, 3))]
  expect holds(run_settling(crossed([[2], [3]], 2, last_day: 3), settlements))
    == [(3, 0, 2), (3, 1, 2)]

  report = run_settling(crossed([[2], [3]], 2), settlements)
  expect rulings(report) == [(27, 2, 0), (27, 2, 1)] and report.waiting == []
}

test "the next on the shortlist then comes before an older appeal" {
  var scenario = crossed([[2], [3, 5, 4]], 2)
  scenario.appeals.grow_by(2, raising([1], 1))
  expect picks(run_settling(scenario, [(0, 2), (1, 3)]))[2..] == [(2, 2, 0), (3, 5, 1)]
}

test "the oldest is passed over too, if another question's shortlist has put it behind another" {
  leads = [raising([0]), raising([1]), raising([2])]
  scenario = shortlisted([[0, 4], [], []], leads[..] + [raising([0, 1]), raising([0, 1, 2])])
  report = run_settling(scenario, [(0, 1), (1, 1)])
  expect picks(report)[3..] == [(1, 4, 0), (1, 4, 1)] and report.waiting == []
}

test "a held appeal isn't passed over for being younger than those that will wait on it" {
  leads = [raising([0]), raising([1]), raising([2])]
  others = [raising([0]), raising([0, 1]), raising([1, 2])]
  scenario = shortlisted([[0, 4], [1, 5], []], leads[..] + others, last_day: 1)
  expect holds(run_settling(scenario, [(0, 1), (1, 1)])) == [(3, 0, 4), (4, 1, 5), (5, 2, 2)]
}

test "no circle is closed through three questions" {
  leads = [raising([0]), raising([1]), raising([2])]
  links = [raising([0, 1]), raising([1, 2]), raising([2, 0])]
  scenario = shortlisted([[0, 3], [1, 4], [2, 5]], leads[..] + links)
  report = run_settling(scenario, [(0, 1), (1, 1), (2, 1)])
  expect picks(report)[3..] == [(1, 3, 0), (1, 4, 1), (1, 4, 2)] and report.waiting == []
}

test "no circle is closed even for a moment, on a day when a pause is released" {
  var scenario = crossed([[2], [3]], 2)
  scenario.questions[1].longest_pause = 3
  expect picks(run_settling(scenario, [(0, 2), (1, 3)]))[2..] == [(2, 2, 0), (3, 2, 1)]
}
