import /appeals { run }
import /src/scenario { Judge }
import ./helpers { appeal, daily_judge, sittings, small }

test "the oldest appeal is heard first, and to its end" {
  report = run(small([appeal(-9, 2), appeal(-3), appeal(-3)]))
  expect sittings(report) == [(0, 0, 0), (1, 0, 0), (2, 0, 1), (3, 0, 2)]
}

test "an appeal isn't heard until its notice has run from its filing" {
  var scenario = small([appeal(-20), appeal(-4), appeal(5)])
  scenario.procedure.notice_days = 10
  expect sittings(run(scenario)) == [(0, 0, 0), (6, 0, 1), (15, 0, 2)]
}

test "a part-heard appeal waits for its judge, though another is free" {
  var scenario = small([appeal(0, 2), appeal()])
  scenario.judges = [Judge { sitting_days: [0, 30] }, daily_judge()]
  expect sittings(run(scenario)) == [(0, 0, 0), (0, 1, 1), (30, 0, 0)]
}

test "a calendar may be in any order, and a day that's in it twice is one sitting" {
  var scenario = small([appeal(), appeal(), appeal()])
  scenario.judges = [Judge { sitting_days: [7, 2, -1, 7, 2] }]
  expect sittings(run(scenario)) == [(2, 0, 0), (7, 0, 1)]
}

test "a judge who is leaving finishes an appeal, but starts no more" {
  var scenario = small([appeal(), appeal(0, 3), appeal()])
  scenario.judges[0].last_start = 1
  expect sittings(run(scenario)) == [(0, 0, 0), (1, 0, 1), (2, 0, 1), (3, 0, 1)]
}

test "the last day is run, and no more" {
  expect sittings(run(small([appeal(0, 5)], last_day: 1))) == [(0, 0, 0), (1, 0, 0)]
}
