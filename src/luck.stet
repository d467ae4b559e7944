// Turns a scenario's chances into what happens. Each appeal has its own stream of random numbers,
// so it has the same luck under any policy, and two runs can be compared fairly.

import random
import ./scenario { Appeal, Scenario }

pub data Luck {
  // The day on which it settles, unless its hearing has ended by then.
  settles_on: Int?,
  settles_after_ruling: Bool,
  is_appealed_further: Bool,
  // Decides, at each of its sittings in turn, whether it's adjourned.
  dice: random.Rng,
}

// Returns each appeal's luck.
pub fn draw(scenario: Scenario) -> List<Luck> {
  List.filled_by(scenario.appeals.size, number => {
    draw_one(scenario.appeals[number], random.stream(scenario.seed, number))
  })
}

fn draw_one(appeal: Appeal, take dice: random.Rng) -> Luck {
  // An appeal from the existing backlog is known not to have settled before day 0.
  start = max(Int(appeal.filed), 0)
  settles_on = days_to_settle(appeal.settlement_chance, dice.float()).map(days => start + days)
  settles_after_ruling = dice.float() < appeal.settlement_chance_after_ruling
  is_appealed_further = dice.float() < appeal.further_appeal_chance
  Luck { settles_on, settles_after_ruling, is_appealed_further, dice }
}

// For an appeal whose further appeal ends on this day, returns its luck from then on, or none if it
// isn't sent back. That comes from a second stream, since how far the first has got depends on the
// length of its hearing, and so on the policy. It gets no new chance of settling after a ruling.
pub fn Luck.if_sent_back(self, scenario: Scenario, number: Size, day: Int) -> Luck? {
  appeal = scenario.appeals[number]
  var dice = random.stream(scenario.seed, -1 - number)
  if dice.float() >= appeal.send_back_chance { return none }
  settles_on = days_to_settle(appeal.settlement_chance, dice.float()).map(days => day + days)
  Luck { ..self, settles_on, dice }
}

// Settlement is equally likely on each day, so the wait for it has an exponential distribution.
// Returns none if it's longer than any scenario. `roll` is at least 0 and less than 1.
fn days_to_settle(yearly_chance: F64, roll: F64) -> Int? {
  if yearly_chance == 0.0 { return none }
  years = (-roll).log1p() / (-yearly_chance).log1p()
  (years * 365.0).floor().to_int(0, i32.max_value())
}

expect days_to_settle(0.0, 0.0) is none
expect days_to_settle(1.0, 0.999) == 0
expect days_to_settle(0.5, 0.5) == 365
expect days_to_settle(1e-300, 0.5) is none
