// What the caller gets back.

import ./docket { Sitting }

pub type EventKind = settled | decision_written | appealed_further | decision_final

pub data Event { day: Int, kind: EventKind, appeal: Size }

pub data Report {
  // The hearing days that were used, in order of day and judge.
  sittings: List<Sitting>,
  // Everything else that happened, in order.
  events: List<Event>,
}

pub spec fn books_no_judge_twice(sittings: [Sitting]) -> Bool {
  every i in 0..sittings.size {
    every j in 0..i {
      sittings[i].day != sittings[j].day or sittings[i].judge != sittings[j].judge
    }
  }
}

pub spec fn keeps_each_judge(sittings: [Sitting]) -> Bool {
  every a in sittings {
    every b in sittings {
      if a.appeal == b.appeal { a.judge == b.judge }
    }
  }
}
