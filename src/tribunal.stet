// Runs a scenario a day at a time.

import ./docket { Docket, Sitting }
import ./report { Report }
import ./scenario { Scenario }

part listing

// What the tribunal tracks for an appeal, beside its record in the docket.
type Progress {
  // The day on which its present wait ends.
  due: Int,
  // The sitting days that its hearing still needs, once that has begun.
  days_left: Int = 0,
}

type Tribunal {
  scenario: Scenario,
  today: Int = 0,
  docket: Docket,
  progress: List<Progress> = [],
  benches: List<Bench>,
  // The appeals whose notice is running, by the day on which it ends.
  notices: Heap<Reminder> = Heap(),
  // The appeals that are ready for a first hearing day.
  queue: Heap<Size> = Heap(),
}

type Reminder { day: Int, appeal: Size }

fn is_sooner(a: Reminder, b: Reminder) -> Bool { (a.day, a.appeal) < (b.day, b.appeal) }

// Removes the earliest reminder and returns its appeal, if its day has come.
fn pop_due(edit reminders: Heap<Reminder>, today: Int) -> Size? {
  if (try reminders.peek()).day > today { return none }
  reminders.pop(is_sooner)?.appeal
}

// Runs a scenario that has been validated.
pub fn simulate_days(scenario: Scenario) -> Report {
  claim report.books_no_judge_twice(result.sittings)
  claim report.keeps_each_judge(result.sittings)

  var tribunal = Tribunal {
    scenario,
    docket: Docket.new(),
    benches: scenario.judges.map(Bench.new),
  }

  for day in 0..Int(scenario.last_day) + 1 {
    invariant tribunal.docket.is_free_from(day, 0)

    tribunal.today = day
    tribunal.file_appeals()
    tribunal.fill_sittings()
  }

  Report { sittings: tribunal.docket.sittings }
}

fn Tribunal.file_appeals(edit self) {
  while @scenario.appeals.get(@docket.cases.size) is some(appeal) and appeal.filed <= @today {
    number = @docket.cases.size
    @docket.file()
    @progress.push(Progress { due: appeal.filed })
    @give_notice(number, appeal.filed)
  }
}
