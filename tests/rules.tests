// Checks the rules in NOTES.md on invented scenarios, going only by what the caller is told.

import /appeals { run }
import /src/report { Event, EventKind, Reason, Report }
import /src/scenario { Scenario }
import ./helpers { daily_judge }
import ./invented { invent, invent_tangle, known_seeds }

fn day_of(report: Report, kind: EventKind, appeal: Int) -> Int? {
  report.events.first_where(event => event.kind == kind and event.appeal == appeal)?.day
}

// Whether an event ends the hold of a question on an appeal.
fn lifts(event: Event, appeal: Int, question: Size?) -> Bool {
  event.question == question
    and (event.kind is :question_decided | :question_released
      or (event.kind == :chosen_as_lead and event.appeal == appeal))
}

fn check_pauses(report: Report) {
  for at, pause in report.events {
    if pause.kind != :paused { continue }
    later = report.events[at..]
    lifted = later.find_where(event => lifts(event, pause.appeal, pause.question))
    resumed = later.find_where(event => event.kind == :resumed and event.appeal == pause.appeal)
    first_sitting = report.sittings.first_where(sitting => sitting.appeal == pause.appeal)?.day
    if resumed is some(end) {
      expect lifted is some(lift) and lift < end
      expect first_sitting is none or (first_sitting is some(day) and day >= later[end].day)
    } else {
      expect first_sitting is none
    }

    if lifted is none and day_of(report, :settled, pause.appeal) is none {
      expect report.waiting.any(entry => {
        entry.appeal == pause.appeal and entry.holds.any(hold => hold.question == pause.question)
      })
    }
  }
}

// Peels off the appeals whose test cases are already peeled off. A circle would be left over, and
// so would an appeal that waits for a closed one.
fn check_no_circle(report: Report) {
  var can_finish = Set<Size>()
  for _ in report.waiting {
    for entry in report.waiting {
      if entry.holds.all(hold => can_finish.has(hold.lead)) { can_finish.add(entry.appeal) }
    }
  }

  expect can_finish.size == report.waiting.size
}

fn check_sittings(scenario: Scenario, report: Report) {
  for at, sitting in report.sittings {
    expect scenario.judges[sitting.judge].sitting_days.has(i32(sitting.day))
    for earlier in report.sittings[..at] {
      if earlier.day == sitting.day { expect earlier.judge != sitting.judge }
      if earlier.appeal == sitting.appeal {
        is_new_hearing = day_of(report, :sent_back, sitting.appeal) is some(day)
          and earlier.day < day <= sitting.day
        expect (earlier.judge != sitting.judge) == is_new_hearing
      }
    }
  }
}

fn check_rulings(scenario: Scenario, report: Report) {
  for ruling in report.events {
    if ruling.kind != :question_decided { continue }
    last = report.sittings.last_where(
      sitting => sitting.appeal == ruling.appeal and sitting.day < ruling.day
    ) else panic("unheard")
    is_appealed = day_of(report, :appealed_further, ruling.appeal) is not none
    further_days = if is_appealed { scenario.procedure.further_appeal_days } else { 0 }
    written = last.day + scenario.appeals[ruling.appeal].writing_days
    expect ruling.day == written + scenario.procedure.days_to_appeal + further_days

    about = report.events.filter(event => event.question == ruling.question)
    expect about.count(event => event.kind == :question_decided) == 1 and about.last() == ruling
    lead = about.last_where(event => event.kind == :chosen_as_lead)?.appeal
    raises = scenario.appeals[ruling.appeal].questions.any(question => ruling.question == question)
    expect lead == ruling.appeal
      or (scenario.procedure.further_appeals_bind and is_appealed and raises)
  }
}

fn check_none_lost(scenario: Scenario, report: Report) {
  for number, appeal in scenario.appeals {
    endings = report.events.count(
      event => event.appeal == number and event.kind is :settled | :decision_final
    )
    listings = report.waiting.count(entry => entry.appeal == number)
    expect endings + listings == if appeal.filed <= scenario.last_day { 1 } else { 0 }
  }

  expect report.backlog_by_day.last() == report.waiting.size
}

fn check_picks(report: Report) {
  for at, pick in report.events {
    if pick.kind != :chosen_as_lead { continue }
    expect not report.sittings.any(
      sitting => sitting.appeal == pick.appeal and sitting.day < pick.day
    )
    expect not report.events[..at].any(
      event => event.appeal == pick.appeal and event.kind == :settled
    )
  }
}

test "the rules hold" (seed: u64) {
  scenario = each(invent(seed), invent_tangle(seed))
  report = run(scenario)
  check_picks(report)
  check_pauses(report)
  check_no_circle(report)
  check_sittings(scenario, report)
  check_rulings(scenario, report)
  check_none_lost(scenario, report)
}

test "on no day do tangled test cases wait in a circle" (seed: u64) {
  whole = invent_tangle(seed)
  for last_day in 0..=whole.last_day { check_no_circle(run(Scenario { ..whole, last_day })) }
}

// The appeals that are stranded at the end of a run.
fn stranded(scenario: Scenario, report: Report) -> List<Size> {
  part_heard = report.waiting.filter(entry => entry.reason is :adjournment | :its_judge)
  part_heard
    .filter(entry => {
      judge = entry.judge else panic("no judge")
      scenario.judges[judge].sitting_days.all(day => day < scenario.last_day)
    })
    .map(entry => entry.appeal)
}

// The test cases that another took over from on a run's last day, and that hadn't settled.
fn replaced_unsettled(scenario: Scenario, report: Report) -> List<Size> {
  var latest = Map<Size?, Size>(), replaced = List<Size>()
  for event in report.events {
    if event.kind != :chosen_as_lead { continue }
    if event.day == scenario.last_day and latest.get(event.question) is some(lead) {
      if day_of(report, :settled, lead) is none { replaced.push(lead) }
    }

    latest[event.question] = event.appeal
  }

  replaced
}

test "on each day, nobody is held by a stranded test case, and no other open one is replaced" (
  seed: u64,
) {
  whole = invent(seed)
  for last_day in 0..=whole.last_day {
    scenario = Scenario { ..whole, last_day }
    report = run(scenario)
    without_judge = stranded(scenario, report)
    expect not report.waiting.any(entry => entry.holds.any(hold => without_judge.has(hold.lead)))
    expect replaced_unsettled(scenario, report).all(lead => without_judge.has(lead))
  }
}

// The appeals that were sent back from this judge, and have neither settled nor been before
// another.
fn never_reheard(report: Report, judge: Int) -> List<Size> {
  sent_back = report.events.filter(event => event.kind == :sent_back).map(event => event.appeal)
  sent_back.filter(appeal => {
    day_of(report, :settled, appeal) is none
      and report.sittings.all(sitting => sitting.appeal != appeal or sitting.judge == judge)
  })
}

test "while one judge keeps sitting, every appeal ends unless it has no judge to hear it" (
  seed: u64,
) {
  var scenario = invent(seed)
  scenario.last_day = 3000
  scenario.judges.push(daily_judge(3000))
  report = run(scenario)
  without_judge = stranded(scenario, report) + never_reheard(report, scenario.judges.size - 1)
  expect report.waiting.map(entry => entry.appeal) == without_judge.sorted()
}

test "while two judges keep sitting, every appeal ends unless its own judge has left" (seed: u64) {
  var scenario = each(invent(seed), invent_tangle(seed))
  scenario.last_day = 3000
  scenario.judges.grow_by(2, daily_judge(3000))
  report = run(scenario)
  expect report.waiting.map(entry => entry.appeal) == stranded(scenario, report)
}

test "with a judge who keeps sitting, every appeal ends unless it's sent back" (seed: u64) {
  var scenario = invent(seed)
  scenario.last_day = 3000
  scenario.judges = [daily_judge(2999)]
  report = run(scenario)
  expect report.waiting.map(entry => entry.appeal) == never_reheard(report, 0).sorted()
}

test "a longer run begins as a shorter one does" (seed: u64) {
  scenario = invent(seed)
  short = run(scenario)
  long = run(Scenario { ..scenario, last_day: scenario.last_day + 30 })
  expect long.sittings.filter(sitting => sitting.day <= scenario.last_day) == short.sittings
  expect long.events.filter(event => event.day <= scenario.last_day) == short.events
}

test "invented scenarios reach every event and reason, and test cases that are themselves paused" {
  reports = List.filled_by(200, seed => run(invent(u64(seed))))
  for kind in EventKind.all {
    expect reports.any(report => report.events.any(event => event.kind == kind))
  }

  for reason in Reason.all {
    expect reports.any(report => report.waiting.any(entry => entry.reason == reason))
  }

  expect reports.any(report => {
    leads = report.waiting.flat_map(entry => entry.holds.map(hold => hold.lead))
    report.waiting.any(entry => entry.reason == :test_cases and leads.has(entry.appeal))
  })
}

test "invented scenarios often strand a test case" {
  seeds = List.filled_by(200, seed => u64(seed))
  expect 10 <= seeds.count(seed => {
    scenario = invent(seed)
    report = run(scenario)
    stranded(scenario, report).any(appeal => day_of(report, :chosen_as_lead, appeal) is not none)
  })
}

test "the known seeds often overtake a test case" {
  reports = List.filled_by(known_seeds, seed => run(invent(u64(seed))))
  expect 10 <= reports.count(report => {
    report.events.any(ruling => {
      choice = report.events.last_where(event => {
        event.kind == :chosen_as_lead and event.question == ruling.question
      })

      ruling.kind == :question_decided and choice is some(lead) and lead.appeal != ruling.appeal
    })
  })
}
