// What the caller gets back.

import ./docket { Sitting }
import ./history
import ./scenario { Judge, Scenario }

part lemmas/circles

pub type EventKind =
  | chosen_as_lead
  | paused
  | resumed
  | settled
  | decision_written
  | appealed_further
  | decision_final
  | question_decided
  | question_released
  | sent_back

// An event that's about a question as a whole names the appeal that decided it, or else its test
// case.
pub data Event { day: Int, kind: EventKind, appeal: Size, question: Size? }

// What an open appeal is waiting for.
pub type Reason =
  | test_cases
  | notice
  | first_hearing_day
  | adjournment
  | its_judge
  | written_decision
  | time_to_appeal
  | further_appeal
  | rehearing

// A question that holds an appeal, and the test case that will decide it.
pub data Hold { question: Size, lead: Size }

pub data Waiting {
  appeal: Size,
  // The days since it was filed.
  age: Int,
  reason: Reason,
  // The day on which this wait ends, where that's known. For `its_judge`, it's the judge's next
  // sitting day, or none if the calendar has no more.
  until: Int?,
  // The judge before whom its hearing began. One that's sent back has none until it's reheard.
  judge: Size?,
  // What it's paused behind. This is empty unless the reason is `test_cases`.
  holds: List<Hold>,
}

// The backlog's age, in days since filing.
pub data Age { median: F64, mean: F64, oldest: Int }

pub data Report {
  // Each appeal that's open at the end of the last day, oldest first.
  waiting: List<Waiting>,
  // This is none if nothing is waiting.
  age: Age?,
  // The number of open appeals at the end of each day, from day 0.
  backlog_by_day: List<Int>,
  // The hearing days that were used, in order of day and judge.
  sittings: List<Sitting>,
  // Everything else that happened, in order.
  events: List<Event>,
}

// `ages` has to begin with the oldest.
pub fn summarize(ages: [Int]) -> Age? {
  oldest = try ages.first()
  median = F64(ages[(ages.size - 1) / 2] + ages[ages.size / 2]) / 2.0
  Age { median, mean: F64(ages.sum()) / F64(ages.size), oldest }
}

pub spec fn books_no_judge_twice(sittings: [Sitting]) -> Bool {
  every i in 0..sittings.size {
    every j in 0..i {
      sittings[i].day != sittings[j].day or sittings[i].judge != sittings[j].judge
    }
  }
}

pub spec fn keeps_to_calendars(sittings: [Sitting], judges: [Judge]) -> Bool {
  every sitting in sittings { sits_on(judges, sitting.judge, sitting.day) }
}

pub spec fn sits_on(judges: [Judge], judge: Int, day: Int) -> Bool {
  0 <= judge < judges.size and any listed in judges[judge].sitting_days { listed == day }
}

// Whether a judge's calendar has no sitting day on or after this one.
pub spec fn has_left(judges: [Judge], judge: Size, day: Int) -> Bool {
  judge < judges.size and every listed in judges[judge].sitting_days { listed < day }
}

// Whether the waiting list shows that an appeal's hearing has begun, and hasn't ended.
pub spec fn is_part_heard(waiting: [Waiting], appeal: Size) -> Bool {
  any entry in waiting {
    entry.appeal == appeal and entry.reason is :adjournment | :its_judge
  }
}

// Who sat on what, and when each judge could have.
pub spec data Diary { judges: List<Judge>, sittings: List<Sitting> }

pub spec fn Diary.after(self, sitting: Sitting) -> Diary {
  Diary { ..self, sittings: @sittings + [sitting] }
}

// Whether an appeal's hearing began before a judge who has left by this day.
pub spec fn Diary.has_lost_judge(self, appeal: Size, day: Int) -> Bool {
  any sitting in @sittings {
    sitting.appeal == appeal and has_left(@judges, sitting.judge, day)
  }
}

// Two sittings of an appeal have the same judge if they're in the same hearing, and only then.
pub spec fn keeps_each_judge(sittings: [Sitting], events: [Event]) -> Bool {
  every a in sittings {
    every b in sittings {
      if a.appeal == b.appeal {
        (a.judge == b.judge) == (history.is_rehearing(events, a) == history.is_rehearing(events, b))
      }
    }
  }
}

// Each appeal that's filed by the last day is either closed once or listed once as waiting.
pub spec fn loses_no_appeal(report: Report, scenario: Scenario) -> Bool {
  every appeal: Size {
    is_filed =
      appeal < scenario.appeals.size and scenario.appeals[appeal].filed <= scenario.last_day
    listings = report.waiting.count(entry => entry.appeal == appeal)
    history.endings(report.events, appeal) + listings == if is_filed { 1 } else { 0 }
  }
}

spec fn waits_directly_on(waiting: [Waiting], appeal: Int, other: Int) -> Bool {
  any entry in waiting {
    entry.appeal == appeal and any hold in entry.holds { hold.lead == other }
  }
}

spec fn is_chain(waiting: [Waiting], chain: [Size]) -> Bool {
  chain.size >= 2
    and every i in 1..chain.size { waits_directly_on(waiting, chain[i - 1], chain[i]) }
}

// No chain of appeals, each waiting on the next, ends where it began.
pub spec fn has_no_circle(waiting: [Waiting]) -> Bool {
  every chain: List<Size> {
    if is_chain(waiting, chain) { chain[chain.size - 1] != chain[0] }
  }
}
