// What the caller supplies. Appeals and judges are numbered from 0, by their places in its lists.

// A calendar day. The simulation starts on day 0, so an appeal from the existing backlog was filed
// on a negative day.
pub type Day = i32
pub type Days = i32 where it >= 0
pub type PositiveDays = i32 where it >= 1

pub data Appeal {
  filed: Day,
  // The sitting days that it takes to hear its facts.
  hearing_days: PositiveDays,
}

pub data Judge {
  // The days on which this judge can hear an appeal, in any order.
  sitting_days: List<Day>,
  // A judge who is leaving starts no appeal after this day, and only finishes those already begun.
  last_start: Day? = none,
}

// The tribunal's time limits, in calendar days.
pub data Procedure {
  // From filing until an appeal can be heard.
  notice_days: Days,
}

pub data Scenario {
  // The simulation runs from day 0 to the end of this day.
  last_day: Days,
  procedure: Procedure,
  judges: List<Judge>,
  // These are in the order of filing, as in a register, so a lower number means an older appeal.
  appeals: List<Appeal>,
}

pub type Problem = filed_out_of_order(appeal: Size)

Problem is Shown {
  fn text(self) -> Text {
    match self {
      :filed_out_of_order(appeal) => "appeal {appeal} was filed before the one listed above it"
    }
  }
}

// Checks what the types can't.
pub fn Scenario.validate(self) fails Problem {
  for number, appeal in @appeals {
    if number > 0 and appeal.filed < @appeals[number - 1].filed { fail :filed_out_of_order(number) }
  }
}
