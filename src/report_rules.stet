// The rules about a report's sittings and its waiting list. Those about its events are in
// history_rules.stet.

part of rules

spec fn books_no_judge_twice(sittings: [Sitting]) -> Bool {
  every i in 0..sittings.size {
    every j in 0..i {
      sittings[i].day != sittings[j].day or sittings[i].judge != sittings[j].judge
    }
  }
}

pub spec fn keeps_to_calendars(sittings: [Sitting], judges: [Judge]) -> Bool {
  every sitting in sittings { calendars.sits_on(judges, sitting.judge, sitting.day) }
}

// Two sittings of an appeal have the same judge if they're in the same hearing, and only then.
spec fn keeps_each_judge(sittings: [Sitting], events: [Event]) -> Bool {
  every a in sittings {
    every b in sittings {
      if a.appeal == b.appeal {
        (a.judge == b.judge) == (history.is_rehearing(events, a) == history.is_rehearing(events, b))
      }
    }
  }
}

// Each appeal that's filed by the last day is either closed once or listed once as waiting.
spec fn loses_no_appeal(report: Report, scenario: Scenario) -> Bool {
  every appeal: Size {
    is_filed =
      appeal < scenario.appeals.size and scenario.appeals[appeal].filed <= scenario.last_day
    listings = report.waiting.count(entry => entry.appeal == appeal)
    history.endings(report.events, appeal) + listings == if is_filed { 1 } else { 0 }
  }
}

spec fn waits_directly_on(waiting: [Waiting], appeal: Int, other: Int) -> Bool {
  any entry in waiting {
    entry.appeal == appeal and any hold in entry.holds { hold.lead == other }
  }
}

spec fn is_chain(waiting: [Waiting], chain: [Size]) -> Bool {
  chain.size >= 2
    and every i in 1..chain.size { waits_directly_on(waiting, chain[i - 1], chain[i]) }
}

// No chain of appeals, each waiting on the next, ends where it began.
pub spec fn has_no_circle(waiting: [Waiting]) -> Bool {
  every chain: List<Size> {
    if is_chain(waiting, chain) { chain[chain.size - 1] != chain[0] }
  }
}
