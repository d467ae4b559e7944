// Invents small, crowded scenarios, in which questions overlap and test cases often settle or
// lose their judges.

import random
import /src/scenario { Appeal, Judge, Policy, Procedure, Question, Scenario }

// The model is always tried on this many seeds from 0, which are known to reach the rare cases.
pub const known_seeds = 2000

// Half of these have shortlists.
pub fn invent(seed: u64) -> Scenario {
  var rng = random.new(seed)
  var scenario = invent_unlisted(edit rng, seed)
  if rng.chance(0.5) { add_shortlists(edit rng, edit scenario) }
  scenario
}

pub fn without_shortlists(take scenario: Scenario) -> Scenario {
  for edit question in scenario.questions { question.shortlist = [] }
  scenario
}

// Every question pauses a backlog that's quick to settle and slow to be heard, so test cases are
// often replaced by appeals that other questions hold.
pub fn invent_tangle(seed: u64) -> Scenario {
  var rng = random.new(seed)
  var scenario = invent_unlisted(edit rng, seed)
  count = scenario.questions.size
  scenario.procedure.notice_days = 40
  for edit question in scenario.questions {
    question.policy = :test_case_and_pause
    question.group_size = 1
  }

  for number, edit appeal in scenario.appeals {
    appeal.filed = if number < count { 0 } else { 1 }
    appeal.questions = if number < count { [number] } else { appeal.questions + [rng.below(count)] }
    appeal.settlement_chance = if number < count { 0.999_999_999_999 } else { 0.999_999 }
  }

  add_shortlists(edit rng, edit scenario)
  scenario
}

// A shortlist may be empty, and may repeat an appeal.
fn add_shortlists(edit rng: random.Rng, edit scenario: Scenario) {
  numbers = List.filled_by(scenario.appeals.size, n => n)
  for question in 0..scenario.questions.size {
    raising = numbers.filter(n => scenario.appeals[n].questions.has(question))
    if raising.is_empty() or rng.chance(0.25) { continue }
    scenario.questions[question].shortlist =
      List.filled_by(rng.between(1, 8), _ => raising[rng.below(raising.size)])
  }
}

fn invent_unlisted(edit rng: random.Rng, seed: u64) -> Scenario {
  questions = List.filled_by(rng.between(1, 5), _ => invent_question(edit rng))
  judges = List.filled_by(rng.between(0, 3), _ => invent_judge(edit rng))
  var appeals = List.filled_by(rng.between(0, 40), _ => invent_appeal(edit rng, questions.size))
  appeals.sort_by(appeal => appeal.filed)
  procedure = Procedure {
    notice_days: days(edit rng, 0, 4),
    adjournment_days: days(edit rng, 1, 6),
    days_to_appeal: days(edit rng, 0, 3),
    further_appeal_days: days(edit rng, 0, 20),
    further_appeals_bind: rng.chance(0.5),
  }

  Scenario { seed, last_day: days(edit rng, 0, 120), procedure, judges, questions, appeals }
}

fn days(edit rng: random.Rng, low: Int, high: Int) -> i32 { i32(rng.between(low, high)) }

fn invent_question(edit rng: random.Rng) -> Question {
  Question {
    policy: if rng.chance(0.6) { :test_case_and_pause } else { Policy.all[rng.below(3)] },
    group_size: rng.between(0, 5),
    argument_days: days(edit rng, 0, 2),
    longest_pause: if rng.chance(0.4) { days(edit rng, 1, 30) } else { none },
  }
}

fn invent_judge(edit rng: random.Rng) -> Judge {
  end = if rng.chance(0.4) { rng.between(0, 50) } else { 125 }
  Judge {
    sitting_days: List.filled_by(rng.between(0, end + 25), _ => days(edit rng, -2, end)),
    last_start: if rng.chance(0.2) { days(edit rng, -1, 80) } else { none },
  }
}

fn invent_appeal(edit rng: random.Rng, question_count: Int) -> Appeal {
  Appeal {
    filed: days(edit rng, -15, 50),
    questions: List.filled_by(rng.between(0, 3), _ => rng.below(question_count)),
    hearing_days: days(edit rng, 1, 3),
    writing_days: days(edit rng, 1, 8),
    settlement_chance: [0.0, 0.9, 0.999_999, 0.999_999_999_999, 1.0][rng.below(5)],
    settlement_chance_after_ruling: 0.4,
    adjournment_chance: [0.0, 0.3, 0.6][rng.below(3)],
    further_appeal_chance: [0.3, 1.0][rng.below(2)],
    send_back_chance: [0.0, 0.5, 1.0][rng.below(3)],
  }
}
