import /appeals { describe, run }
import /src/scenario { Appeal, Policy, Problem, Scenario }
import ./helpers { appeal, grouped, raising, small }

// Spoils a valid scenario, and returns the field that's blamed.
fn blamed(spoil: fn(edit Scenario)) -> Text {
  var scenario = grouped(:test_case, [appeal(), appeal()])
  spoil(edit scenario)
  _ = run(scenario) catch e { return e.field }
  "nothing"
}

test "appeals have to be in the order of filing" {
  expect run(small([appeal(1), appeal(3), appeal(2)])) fails Problem {
    field: "appeals[2].filed",
    ..,
  }
}

test "an appeal can't raise a question that isn't in the scenario" {
  scenario = grouped(:test_case, [raising([2]), raising([0, each(-1, 3)])])
  expect run(scenario) fails Problem { field: "appeals[1].questions", .. }
}

test "a shortlist can only have appeals that raise its question, whatever the policy" {
  var scenario = grouped(each(Policy.all), [raising([0]), raising([1]), raising([0, 1])])
  scenario.questions[1].shortlist = [2, each(0, 3, -1, Int.min_value(), Int.max_value())]
  expect run(scenario) fails Problem {
    field: "questions[1].shortlist",
    must_be: "among the appeals that raise the question",
  }
}

test "a shortlist may repeat an appeal, or have one that's filed after the last day" {
  var scenario = grouped(:test_case, [raising([1]), raising([1], 500)])
  scenario.questions[1].shortlist = [1, 0, 1]
  expect run(scenario).sittings.size == 3
}

test "a number that's too small is named" {
  expect blamed((edit s) => s.last_day = -1) == "last_day"
  expect blamed((edit s) => s.procedure.notice_days = -1) == "procedure.notice_days"
  expect blamed((edit s) => s.procedure.adjournment_days = 0) == "procedure.adjournment_days"
  expect blamed((edit s) => s.procedure.days_to_appeal = -1) == "procedure.days_to_appeal"
  expect blamed((edit s) => s.procedure.further_appeal_days = -1) == "procedure.further_appeal_days"
  expect blamed((edit s) => s.questions[2].group_size = -1) == "questions[2].group_size"
  expect blamed((edit s) => s.questions[2].argument_days = -1) == "questions[2].argument_days"
  expect blamed((edit s) => s.questions[2].longest_pause = 0) == "questions[2].longest_pause"
  expect blamed((edit s) => s.appeals[1].hearing_days = 0) == "appeals[1].hearing_days"
  expect blamed((edit s) => s.appeals[1].writing_days = 0) == "appeals[1].writing_days"
}

test "a last day that's negative or after day 36500 is refused" {
  expect run(small([], last_day: each(36_501, i32.max_value()))) fails Problem {
    field: "last_day",
    must_be: "at most 36500",
  }

  expect run(small([], last_day: -1)) fails Problem { field: "last_day", must_be: "at least 0" }
}

test "a chance that isn't from 0 to 1 is named" {
  bad = each(-0.01, 1.01, F64.nan())
  expect blamed((edit s) => s.appeals[0].settlement_chance = bad) == "appeals[0].settlement_chance"
  expect blamed((edit s) => s.appeals[0].settlement_chance_after_ruling = bad)
    == "appeals[0].settlement_chance_after_ruling"
  expect blamed((edit s) => s.appeals[0].adjournment_chance = bad)
    == "appeals[0].adjournment_chance"
  expect blamed((edit s) => s.appeals[0].further_appeal_chance = bad)
    == "appeals[0].further_appeal_chance"
}

test "a send-back chance that isn't from 0 to 1 is refused" {
  spoiled = Appeal { ..appeal(), send_back_chance: each(1.5, -0.1, F64.nan()) }
  expect run(small([appeal(), spoiled])) fails Problem {
    field: "appeals[1].send_back_chance",
    must_be: "from 0 to 1",
  }
}

expect describe(Problem { field: "last_day", must_be: "at least 0" })
  == "last_day must be at least 0"

test "the most extreme days are accepted" {
  most = i32.max_value()
  ancient = Appeal {
    ..raising([0], i32.min_value()),
    hearing_days: each(1, most),
    writing_days: most,
  }

  var scenario = grouped(:test_case_and_pause, [ancient, ancient, appeal(most)], last_day: 3)
  scenario.procedure.notice_days = most
  scenario.questions[0].argument_days = each(0, most)
  scenario.questions[0].longest_pause = most
  report = run(scenario)
  expect report.waiting.map(entry => entry.age) == [2_147_483_651, 2_147_483_651]
  expect report.sittings[0].appeal == 0 and report.waiting[1].reason == :test_cases
}
