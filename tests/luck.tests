// The model takes each appeal's luck as given, so these tests hold that luck to the scenario's
// chances. They count what happens to many appeals. The seeds are fixed, and so are the counts.

import /appeals { run }
import /src/luck { Luck }
import /src/scenario { Appeal, Judge, Policy, Scenario }
import ./helpers { appeal, appealed, binding, daily_judge, days_of, grouped, raising, small }

const crowd = 8000

// Whether a count is within four standard deviations of what the chance should give.
fn is_about(count: Int, chance: F64, tries: Int = crowd) -> Bool {
  expected = chance * F64(tries)
  (F64(count) - expected).abs() <= 4.0 * (expected * (1.0 - chance)).sqrt()
}

fn draw_crowd(each_appeal: Appeal, seed: u64 = 1) -> List<Luck> {
  luck.draw(Scenario { ..small(List.filled(crowd, each_appeal)), seed })
}

// Returns each appeal's luck after a further appeal that ends on this day, if it's sent back.
fn draw_again(scenario: Scenario, day: Int = 0) -> List<Luck?> {
  lucks = luck.draw(scenario)
  List.filled_by(lucks.size, number => lucks[number].if_sent_back(scenario, number, day))
}

fn with_chances(chance: F64) -> Appeal {
  Appeal {
    ..raising([0]),
    settlement_chance: chance,
    settlement_chance_after_ruling: chance,
    adjournment_chance: chance,
    further_appeal_chance: chance,
    send_back_chance: chance,
  }
}

// Returns five tosses of a coin for an appeal whose chances are all a half: its three chances, and
// whether each of its first two sittings is adjourned.
fn tosses(drawn: Luck) -> [Bool; 5] {
  var dice = copy drawn.dice
  first = dice.float() < 0.5
  second = dice.float() < 0.5
  settles_in_a_year = drawn.settles_on is some(day) and day < 365
  [settles_in_a_year, drawn.settles_after_ruling, drawn.is_appealed_further, first, second]
}

// There are enough judges to give every appeal a sitting on day 0, and none sits again.
fn heard_at_once(each_appeal: Appeal) -> Scenario {
  judges = List.filled(crowd, Judge { sitting_days: [0] })
  Scenario { ..small(List.filled(crowd, each_appeal), last_day: 15), judges }
}

test "decisions are appealed further as often as their chance says" {
  chance = each(0.05, 0.3, 0.9)
  report = run(heard_at_once(Appeal { ..appeal(), further_appeal_chance: chance }))
  expect is_about(days_of(report, :appealed_further).size, chance)
}

test "further appeals end in a rehearing as often as their chance says" {
  chance = each(0.05, 0.3, 0.9)
  scenario = heard_at_once(Appeal { ..appealed([]), send_back_chance: chance })
  expect is_about(days_of(run(Scenario { ..scenario, last_day: 55 }), :sent_back).size, chance)
}

test "sittings are adjourned as often as their chance says" {
  chance = each(0.05, 0.3, 0.9)
  report = run(heard_at_once(Appeal { ..appeal(), adjournment_chance: chance }))
  expect is_about(report.sittings.count(sitting => sitting.is_adjourned), chance)
}

test "appeals settle on a ruling as often as their chance says, paused or not, or filed later" {
  chance = each(0.05, 0.3, 0.9)
  follower = Appeal { ..raising([0], each(0, 18)), settlement_chance_after_ruling: chance }
  var scenario = grouped(each(:test_case, :test_case_and_pause), [raising([0])], last_day: 18)
  scenario.appeals.append(List.filled(crowd, follower))
  scenario.questions[0].group_size = 1
  scenario.judges[0].last_start = 0
  expect is_about(days_of(run(scenario), :settled).size, chance)
}

test "an appeal is as likely to settle on each day from its filing" {
  chance = each(0.05, 0.3, 0.9)
  days = draw_crowd(Appeal { ..appeal(1000), settlement_chance: chance })
    .filter_map(drawn => { drawn.settles_on.map(day => day - 1000) })

  for span in [0, 30, 365, 730, 3650, 36_500] {
    expect is_about(days.count(day => day < span), 1.0 - (1.0 - chance).pow(F64(span) / 365.0))
  }
}

test "an appeal's chances don't depend on one another" {
  var counts = Map<[Bool; 5], Int>()
  for drawn in draw_crowd(with_chances(0.5)) { counts.increment(tosses(drawn)) }
  expect counts.size == 32
  for _, count in counts { expect is_about(count, 1.0 / 32.0) }
}

test "whether an appeal is sent back, and its luck after that, don't depend on its other luck" {
  scenario = small(List.filled(4 * crowd, with_chances(0.5)))
  again = draw_again(scenario)
  var counts = Map<([Bool; 5], [Bool; 3]), Int>()
  for number, drawn in luck.draw(scenario) {
    before = tosses(drawn)
    after = tosses(again[number] else continue)
    expect after[1] == before[1]  // Its chance after a ruling isn't drawn twice.
    counts.increment((before, [after[0], after[3], after[4]]))
  }

  expect counts.size == 256
  for _, count in counts { expect is_about(count, 1.0 / 512.0, 4 * crowd) }
}

test "an appeal's yearly chance starts afresh on the day that it's sent back" {
  chance = each(0.05, 0.3, 0.9)
  each_appeal = Appeal { ..appeal(), settlement_chance: chance, send_back_chance: 1.0 }
  days = draw_again(small(List.filled(crowd, each_appeal)), day: 1000)
    .filter_map(drawn => { (try drawn).settles_on.map(day => day - 1000) })

  for span in [0, 30, 365, 730, 3650, 36_500] {
    expect is_about(days.count(day => day < span), 1.0 - (1.0 - chance).pow(F64(span) / 365.0))
  }
}

// `compare` averages over neighboring seeds, which tells it nothing if they share their luck.
test "no two appeals share their luck, under one seed or under neighboring ones" {
  first: u64 = each(0, 1 << 32, u64.max_value() - 3)
  var rolls = Set<u64>()
  for step in 0..4 {
    var lucks = draw_crowd(appeal(), first + u64(step))
    for edit drawn in lucks { rolls.add(drawn.dice.next()) }
  }

  expect rolls.size == 4 * crowd
}

test "no appeal that's sent back shares that luck, with itself or with any other" {
  first: u64 = each(0, 1 << 32, u64.max_value() - 3)
  each_appeal = Appeal { ..appeal(), send_back_chance: 1.0 }
  var rolls = Set<u64>()
  for step in 0..4 {
    scenario = Scenario { ..small(List.filled(crowd, each_appeal)), seed: first + u64(step) }
    var lucks = luck.draw(scenario) + draw_again(scenario).filter_map(drawn => drawn)

    // The two streams have had different numbers of rolls, so one roll of each wouldn't show it.
    for edit drawn in lucks {
      for _ in 0..3 { rolls.add(drawn.dice.next()) }
    }
  }

  expect rolls.size == 4 * 2 * 3 * crowd
}

test "each bit of the seed changes the luck" {
  scenario = Scenario { ..small(List.filled(20, with_chances(0.5))), seed: 0 }
  other = Scenario { ..scenario, seed: u64(1) << each(0..64) }
  expect luck.draw(other).map(tosses) != luck.draw(scenario).map(tosses)
}

test "an appeal's luck doesn't depend on the policy, the judges or the other appeals" (seed: u64) {
  scenario = Scenario { ..grouped(:no_test_case, List.filled(20, with_chances(0.5))), seed }
  var other = grouped(each(Policy.all), List.filled(30, with_chances(0.5)), last_day: 7)
  other.seed = seed
  other.judges = []
  other.appeals[0] = appeal(-9)
  expect luck.draw(other)[1..20].map(tosses) == luck.draw(scenario)[1..].map(tosses)
}

// Returns whether each sitting of an appeal's rehearing was adjourned.
fn rehearing_adjournments(scenario: Scenario, number: Int) -> List<Bool> {
  report = run(scenario)
  (day, _) = days_of(report, :sent_back).first_where(each => each.1 == number) else return []
  report.sittings
    .filter(sitting => sitting.appeal == number and sitting.day >= day)
    .map(sitting => sitting.is_adjourned)
}

// With a pause, the last appeal's first hearing is a day shorter.
test "a rehearing has the same luck under every policy" (seed: u64) {
  last = Appeal { ..appealed([0]), hearing_days: 3, adjournment_chance: 0.3, send_back_chance: 0.5 }
  var scenario = Scenario { ..binding([raising([0]), last], last_day: 999), seed }
  scenario.judges = List.filled(2, daily_judge(999))
  paused = rehearing_adjournments(scenario, 1)
  scenario.questions[0].policy = each(:no_test_case, :test_case)
  expect rehearing_adjournments(scenario, 1) == paused
}

// A saved scenario has to keep giving its saved report. The Go package's TestLuckIsTheLibrarys
// expects these figures too, which shows that the seed and the chances reach the library unchanged.
test "a known seed gives known figures" {
  each_appeal = Appeal {
    ..raising([0]),
    settlement_chance: 0.7,
    settlement_chance_after_ruling: 0.4,
    adjournment_chance: 0.2,
    further_appeal_chance: 0.3,
  }

  var scenario = grouped(:test_case_and_pause, List.filled(300, each_appeal), last_day: 199)
  scenario.seed = 0xfedc_ba98_7654_3210
  report = run(scenario)
  expect report.backlog_by_day.sum() == 22443
  expect days_of(report, :settled).size == 159
  expect report.sittings.count(sitting => sitting.is_adjourned) == 36
  expect days_of(report, :appealed_further).size == 41
}
