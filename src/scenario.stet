// What the caller supplies. Appeals, questions and judges are numbered from 0, by their places in
// its lists.

// A calendar day. The simulation starts on day 0, so an appeal from the existing backlog was filed
// on a negative day.
pub type Day = i32
pub type Days = i32 where it >= 0
pub type PositiveDays = i32 where it >= 1
pub type Chance = F64 where 0.0 <= it <= 1.0

// How the registry handles the appeals that share a question: each by itself, or with one of them
// heard early as a test case whose decision answers the question for the rest. The rest either keep
// their places in the list meanwhile, or are paused.
pub type Policy = no_test_case | test_case | test_case_and_pause

pub data Question {
  policy: Policy,
  // A test case is picked once this many unheard appeals raise the question.
  group_size: Size,
  // The sitting days that it adds to each hearing, until a test case decides it.
  argument_days: Days,
  // If the question is still undecided this many days after its pause began, it's released. Its
  // appeals resume, and its test case goes on.
  longest_pause: PositiveDays? = none,
}

pub data Appeal {
  filed: Day,
  // The legal questions that it raises.
  questions: List<Size> = [],
  // The sitting days that it takes to hear its facts.
  hearing_days: PositiveDays,
  // The calendar days from the end of its hearing to the written decision.
  writing_days: PositiveDays,
  // The chance that it settles within a year, if its hearing doesn't end first.
  settlement_chance: Chance = 0.0,
  // The chance that it settles as soon as test cases have decided all of its questions.
  settlement_chance_after_ruling: Chance = 0.0,
  // The chance that each of its sittings is lost to an adjournment.
  adjournment_chance: Chance = 0.0,
  // The chance that the loser appeals against the written decision.
  further_appeal_chance: Chance = 0.0,
}

pub data Judge {
  // The days on which this judge can hear an appeal, in any order.
  sitting_days: List<Day>,
  // A judge who is leaving starts no appeal after this day, and only finishes those already begun.
  last_start: Day? = none,
}

// The tribunal's time limits, in calendar days.
pub data Procedure {
  // From filing, or from the end of a pause, until an appeal can be heard.
  notice_days: Days,
  // From an adjournment until the appeal can be heard again.
  adjournment_days: PositiveDays,
  // From a written decision until it's either final or under further appeal.
  days_to_appeal: Days,
  // From then until a further appeal is decided.
  further_appeal_days: Days,
}

pub data Scenario {
  // The same scenario with the same seed gives the same report.
  seed: u64,
  // The simulation runs from day 0 to the end of this day.
  last_day: Days,
  procedure: Procedure,
  judges: List<Judge>,
  questions: List<Question>,
  // These are in the order of filing, as in a register, so a lower number means an older appeal.
  appeals: List<Appeal>,
}

pub type Problem = filed_out_of_order(appeal: Size) | unknown_question(appeal: Size)

Problem is Shown {
  fn text(self) -> Text {
    match self {
      :filed_out_of_order(appeal) => "appeal {appeal} was filed before the one listed above it"
      :unknown_question(appeal) => "appeal {appeal} raises a question that isn't in the scenario"
    }
  }
}

// Checks what the types can't.
pub fn Scenario.validate(self) fails Problem {
  for number, appeal in @appeals {
    if number > 0 and appeal.filed < @appeals[number - 1].filed { fail :filed_out_of_order(number) }
    if appeal.questions.any(question => question >= @questions.size) {
      fail :unknown_question(number)
    }
  }
}
