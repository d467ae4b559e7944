// What the caller supplies. Appeals, questions and judges are numbered from 0, by their places in
// its lists.

// A calendar day. The simulation starts on day 0, so an appeal from the existing backlog was filed
// on a negative day.
pub type Day = i32
pub type Days = i32

// A run takes time and memory for each of its days, even if it has no appeals.
const max_last_day = 36_500

// How the registry handles the appeals that share a question: each by itself, or with one of them
// heard early as a test case whose decision answers the question for the rest. The rest either keep
// their places in the list meanwhile, or are paused.
pub type Policy = no_test_case | test_case | test_case_and_pause

pub data Question {
  policy: Policy,
  // A test case is picked once this many unheard appeals raise the question.
  group_size: Int,
  // The sitting days that it adds to each hearing, until it's decided.
  argument_days: Days,
  // If the question is still undecided this many days after its pause began, it's released. Its
  // appeals resume, and its test case goes on.
  longest_pause: Days? = none,
  // The appeals that the registry would like as its test case, in order of preference.
  shortlist: List<Int> = [],
}

pub data Appeal {
  filed: Day,
  // The legal questions that it raises.
  questions: List<Int> = [],
  // The sitting days that it takes to hear its facts.
  hearing_days: Days,
  // The calendar days from the end of its hearing to the written decision.
  writing_days: Days,
  // The chance that it settles within a year, if its hearing doesn't end first.
  settlement_chance: F64 = 0.0,
  // The chance that it settles as soon as all of its questions are decided.
  settlement_chance_after_ruling: F64 = 0.0,
  // The chance that each of its sittings is lost to an adjournment.
  adjournment_chance: F64 = 0.0,
  // The chance that the loser appeals against the written decision.
  further_appeal_chance: F64 = 0.0,
  // The chance that its further appeal, if it has one, ends in a rehearing.
  send_back_chance: F64 = 0.0,
}

pub data Judge {
  // The days on which this judge can hear an appeal, in any order.
  sitting_days: List<Day>,
  // A judge who is leaving starts no appeal after this day, and only finishes those already begun.
  last_start: Day? = none,
}

// The tribunal's time limits, in calendar days, and the weight of a further appeal.
pub data Procedure {
  // From filing, or from the end of a pause, until an appeal can be heard.
  notice_days: Days,
  // From an adjournment until the appeal can be heard again.
  adjournment_days: Days,
  // From a written decision until it's either final or under further appeal.
  days_to_appeal: Days,
  // From then until a further appeal is decided.
  further_appeal_days: Days,
  // Whether the end of any further appeal decides all of the questions that the appeal raises.
  further_appeals_bind: Bool = false,
}

pub data Scenario {
  // The same scenario with the same seed gives the same report.
  seed: u64,
  // The simulation runs from day 0 to the end of this day, which is at most 36500.
  last_day: Days,
  procedure: Procedure,
  judges: List<Judge>,
  questions: List<Question>,
  // These are in the order of filing, as in a register, so a lower number means an older appeal.
  appeals: List<Appeal>,
}

// Why a scenario was refused: a field, such as "appeals[3].hearing_days", and what it has to be.
pub data Problem { field: Text, must_be: Text }

Problem is Shown {
  fn text(self) -> Text { "{@field} must be {@must_be}" }
}

// The scenarios that have to be run. All others are refused.
pub spec fn Scenario.is_valid(self) -> Bool {
  0 <= @last_day <= max_last_day
    and @procedure.notice_days >= 0
    and @procedure.adjournment_days >= 1
    and @procedure.days_to_appeal >= 0
    and @procedure.further_appeal_days >= 0
    and (every number, question in @questions { question.is_valid(number, @appeals) })
    and (every appeal in @appeals { appeal.is_valid(@questions.size) })
    and is_in_filing_order(@appeals)
}

spec fn Question.is_valid(self, number: Size, appeals: [Appeal]) -> Bool {
  @group_size >= 0
    and @argument_days >= 0
    and (if @longest_pause is some(days) { days >= 1 })
    and every listed in @shortlist { raises(appeals, listed, number) }
}

spec fn Appeal.is_valid(self, question_count: Int) -> Bool {
  (every question in @questions { 0 <= question < question_count })
    and @hearing_days >= 1
    and @writing_days >= 1
    and 0.0 <= @settlement_chance <= 1.0
    and 0.0 <= @settlement_chance_after_ruling <= 1.0
    and 0.0 <= @adjournment_chance <= 1.0
    and 0.0 <= @further_appeal_chance <= 1.0
    and 0.0 <= @send_back_chance <= 1.0
}

pub spec fn is_in_filing_order(appeals: [Appeal]) -> Bool {
  every later in 0..appeals.size {
    every earlier in 0..later { appeals[earlier].filed <= appeals[later].filed }
  }
}

pub spec fn raises(appeals: [Appeal], appeal: Int, question: Size) -> Bool {
  0 <= appeal < appeals.size and any raised in appeals[appeal].questions { raised == question }
}

// The ranges are checked here, and not by the fields' types, so that a refusal can say which of
// many thousand appeals is at fault.
pub fn Scenario.validate(self) fails Problem {
  claim succeeds == @is_valid()

  check_at_least(0, @last_day, "last_day")
  check_at_most(max_last_day, @last_day, "last_day")
  check_at_least(0, @procedure.notice_days, "procedure.notice_days")
  check_at_least(1, @procedure.adjournment_days, "procedure.adjournment_days")
  check_at_least(0, @procedure.days_to_appeal, "procedure.days_to_appeal")
  check_at_least(0, @procedure.further_appeal_days, "procedure.further_appeal_days")

  for number, question in @questions {
    question.validate(number, @appeals) catch e {
      fail Problem { ..e, field: "questions[{number}].{e.field}" }
    }
  }

  for number in 0..@appeals.size {
    @validate_appeal(number) catch e { fail Problem { ..e, field: "appeals[{number}].{e.field}" } }
  }
}

fn Question.validate(self, number: Size, appeals: [Appeal]) fails Problem {
  check_at_least(0, @group_size, "group_size")
  check_at_least(0, @argument_days, "argument_days")
  if @longest_pause is some(days) { check_at_least(1, days, "longest_pause") }
  for listed in @shortlist {
    if not (appeals.get(listed) is some(appeal) and appeal.questions.has(number)) {
      fail Problem { field: "shortlist", must_be: "among the appeals that raise the question" }
    }
  }
}

fn Scenario.validate_appeal(self, number: Size) fails Problem {
  appeal = @appeals[number]
  if number > 0 and appeal.filed < @appeals[number - 1].filed {
    fail Problem { field: "filed", must_be: "no earlier than that of the appeal before it" }
  }

  if not appeal.questions.all(question => 0 <= question < @questions.size) {
    fail Problem { field: "questions", must_be: "among the scenario's questions" }
  }

  check_at_least(1, appeal.hearing_days, "hearing_days")
  check_at_least(1, appeal.writing_days, "writing_days")
  check_chance(appeal.settlement_chance, "settlement_chance")
  check_chance(appeal.settlement_chance_after_ruling, "settlement_chance_after_ruling")
  check_chance(appeal.adjournment_chance, "adjournment_chance")
  check_chance(appeal.further_appeal_chance, "further_appeal_chance")
  check_chance(appeal.send_back_chance, "send_back_chance")
}

fn check_at_least(least: Int, value: Int, field: Str) fails Problem {
  if value < least { fail Problem { field, must_be: "at least {least}" } }
}

fn check_at_most(most: Int, value: Int, field: Str) fails Problem {
  if value > most { fail Problem { field, must_be: "at most {most}" } }
}

fn check_chance(chance: F64, field: Str) fails Problem {
  if not 0.0 <= chance <= 1.0 { fail Problem { field, must_be: "from 0 to 1" } }
}
