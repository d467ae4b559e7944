// What the caller gets back.

import ./docket { Sitting }

pub type EventKind =
  | chosen_as_lead
  | paused
  | resumed
  | settled
  | decision_written
  | appealed_further
  | decision_final
  | question_decided
  | question_released
  | sent_back

// An event that's about a question as a whole names the appeal that decided it, or else its test
// case.
pub data Event { day: Int, kind: EventKind, appeal: Size, question: Size? }

// What an open appeal is waiting for.
pub type Reason =
  | test_cases
  | notice
  | first_hearing_day
  | adjournment
  | its_judge
  | written_decision
  | time_to_appeal
  | further_appeal
  | rehearing

// A question that holds an appeal, and the test case that will decide it.
pub data Hold { question: Size, lead: Size }

pub data Waiting {
  appeal: Size,
  // The days since it was filed.
  age: Int,
  reason: Reason,
  // The day on which this wait ends, where that's known. For `its_judge`, it's the judge's next
  // sitting day, or none if the calendar has no more.
  until: Int?,
  // The judge before whom its hearing began. One that's sent back has none until it's reheard.
  judge: Size?,
  // What it's paused behind. This is empty unless the reason is `test_cases`.
  holds: List<Hold>,
}

// The backlog's age, in days since filing.
pub data Age { median: F64, mean: F64, oldest: Int }

pub data Report {
  // Each appeal that's open at the end of the last day, oldest first.
  waiting: List<Waiting>,
  // This is none if nothing is waiting.
  age: Age?,
  // The number of open appeals at the end of each day, from day 0.
  backlog_by_day: List<Int>,
  // The hearing days that were used, in order of day and judge.
  sittings: List<Sitting>,
  // Everything else that happened, in order.
  events: List<Event>,
}

// `ages` has to begin with the oldest.
pub fn summarize(ages: [Int]) -> Age? {
  oldest = try ages.first()
  median = F64(ages[(ages.size - 1) / 2] + ages[ages.size / 2]) / 2.0
  Age { median, mean: F64(ages.sum()) / F64(ages.size), oldest }
}
