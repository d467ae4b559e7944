// Runs a scenario a day at a time.

import ./calendars
import ./docket { Docket, Sitting, Stage }
import ./history { History }
import ./luck { Luck }
import ./report { Report }
import ./rules
import ./scenario { Scenario }

part listing, outcomes, test_cases, waiting

// What the tribunal tracks for an appeal, beside its record in the docket.
type Progress {
  // The day on which its present wait ends.
  due: Int,
  // The sitting days that its hearing still needs, once that has begun.
  days_left: Int = 0,
}

type Tribunal {
  scenario: Scenario,
  lucks: List<Luck>,
  today: Int = 0,
  docket: Docket,
  progress: List<Progress> = [],
  benches: List<Bench>,
  // For each question, the day on which its latest group was given its first test case.
  tested_since: List<Int>,
  // The appeals whose notice is running, by the day on which it ends.
  notices: Heap<Reminder> = Heap(),
  // The appeals that are ready to start a hearing or a rehearing.
  queue: Heap<Place> = Heap(),
  // The days on which an appeal may settle, or its decision may move on a stage.
  outcomes: Heap<Reminder> = Heap(),
  history: History,
  closed_count: Int = 0,
  // How many questions have come up for review today.
  reviewed: ProofOnly<Int> = proof_only(0),
}
  claim @scenario.is_valid()
  claim @history.questions == @scenario.questions and @history.procedure == @scenario.procedure
  claim identical(@history.appeals, @scenario.appeals)
  claim @history.diary.judges == @scenario.judges and @history.diary.sittings == @docket.sittings
  claim @benches.size == @scenario.judges.size
  claim @progress.size == @docket.cases.size <= @scenario.appeals.size
  claim @tested_since.size == @docket.groups.size == @scenario.questions.size
  // Nothing is filed or recorded ahead of its day.
  claim every appeal in 0..@docket.cases.size { @scenario.appeals[appeal].filed <= @today }
  claim every event in @history.events { event.day <= @today }
  claim every appeal, case in @docket.cases {
    every question in case.questions { scenario.raises(@scenario.appeals, appeal, question) }
  }
  claim every question, rules in @scenario.questions { @docket.may_list(question, rules.shortlist) }
  // Sittings keep to the judges' calendars, and to the pauses.
  claim every judge in 0..@benches.size {
    @benches[judge].sitting_days == @scenario.judges[judge].sitting_days.sorted()
  }
  claim rules.keeps_to_calendars(@docket.sittings, @scenario.judges)
  claim history.hears_only_when_free(@history.events, @docket.sittings)
  claim history.hears_only_while_open(@history.events, @docket.sittings)
  // The history sends back the same appeals as the docket, and their judges change on that day.
  claim every appeal: Size {
    was_sent_back = appeal < @docket.cases.size and @docket.cases[appeal].was_sent_back()
    match history.sent_back_on(@history.events, appeal) {
      some(day) => was_sent_back and day <= @today
      none => not was_sent_back
    }
  }
  claim every sitting in @docket.sittings {
    case = @docket.cases[sitting.appeal]
    is_over = case.was_sent_back() and not history.is_rehearing(@history.events, sitting)
    (if is_over { case.first_judge } else { case.judge }) == sitting.judge
  }
  // The history closes each appeal that the docket has closed, once and in the same way.
  claim every appeal: Size {
    is_closed = appeal < @docket.cases.size and not @docket.cases[appeal].stage.is_open
    history.endings(@history.events, appeal) == if is_closed { 1 } else { 0 }
  }
  claim every appeal, case in @docket.cases {
    match case.stage {
      :settled => history.ending(@history.events, appeal)?.kind == :settled
      :decided => history.ending(@history.events, appeal)?.kind == :decision_final
      :open_to_appeal | :under_appeal => history.has_run_its_time(
        @history.events,
        appeal,
        @progress[appeal].due,
        @scenario.procedure,
      )
      :unheard | :part_heard | :awaiting_decision | :sent_back => true
    }
  }
  claim every appeal, case in @docket.cases {
    if case.stage == :under_appeal {
      history.last_decision(@history.events, appeal)?.kind == :appealed_further
    }
  }
  claim @closed_count == @docket.cases.count(case => not case.stage.is_open)
  // The history shows the same holds as the docket, and a pause holds the whole of its group.
  claim every appeal: Size {
    every question: Size {
      history.is_held(@history.events, appeal, question) == @docket.holds(appeal, question)
    }
  }
  claim every question, group in @docket.groups {
    if group.standing is :pausing(_) { @docket.holds_its_group(question) }
  }
  // The history shows the same test cases as the docket, and the same start to each pause.
  claim every question, group in @docket.groups {
    latest = history.lead_of(@history.events, question)
    match group.standing {
      :untested => if latest is some(lead) { @is_lost(lead) }
      :testing(lead) | :pausing(lead) => latest == lead
      :decided(_) => true
    }
  }
  claim every question, group in @docket.groups {
    history.was_decided(@history.events, question) == (group.standing is :decided(_))
  }
  claim every question, group in @docket.groups {
    if group.standing is :testing(_) | :pausing(_) {
      history.tested_since(@history.events, @history.diary, question) == @tested_since[question]
    }
  }
  claim every question in 0..@docket.groups.size { not @is_overdue(question, @today - 1) }
  claim every appeal: Size {
    if history.was_replaced(@history.events, appeal) { @is_lost(appeal) }
  }
  // A test case is replaced on the day that it settles or is first stranded, and a new group never
  // starts on such a day. That's how the history tells the two apart.
  claim every question in 0..@docket.groups.size {
    if @docket.waits_at(question, :settled) or @docket.waits_at(question, :part_heard) {
      @docket.is_owed_ruling(question)
        or history.had_lead_on(@history.events, @history.diary, question, @today - 1)
    }
  }
  claim every question, group in @docket.groups {
    if question >= @reviewed and group.standing == :untested {
      not history.had_lead_on(@history.events, @history.diary, question, @today - 1)
    }
  }

spec fn Tribunal.is_overdue(self, question: Size, day: Int) -> Bool {
  question < min(@docket.groups.size, min(@tested_since.size, @scenario.questions.size))
    and @docket.groups[question].standing is :pausing(_)
    and @scenario.questions[question].longest_pause is some(limit)
    and day >= @tested_since[question] + limit
}

// Whether an appeal is part heard by a judge who has left by this day.
spec fn Tribunal.is_stranded_on(self, appeal: Size, day: Int) -> Bool {
  appeal < @docket.cases.size
    and @docket.cases[appeal].stage == :part_heard
    and @docket.cases[appeal].judge is some(judge)
    and calendars.has_left(@scenario.judges, judge, day)
}

spec fn Tribunal.has_stranded_lead(self, question: Size, day: Int) -> Bool {
  question < @docket.groups.size
    and @docket.groups[question].standing is :testing(lead) | :pausing(lead)
    and @is_stranded_on(lead, day)
}

// Whether an appeal has settled or is stranded before its first hearing has ended, and so can never
// decide a question.
spec fn Tribunal.is_lost(self, appeal: Size) -> Bool {
  appeal < @docket.cases.size
    and not @docket.cases[appeal].was_sent_back()
    and (@docket.cases[appeal].stage == :settled or @is_stranded_on(appeal, @today))
}

// So a test case that's chosen for one of these questions tomorrow starts a new group.
proof fn Tribunal.untested_have_no_lead(self) {
  claim every question, group in @docket.groups {
    if group.standing == :untested {
      not history.had_lead_on(@history.events, @history.diary, question, @today)
    }
  }
}

type Reminder { day: Int, appeal: Size }

fn is_sooner(a: Reminder, b: Reminder) -> Bool { (a.day, a.appeal) < (b.day, b.appeal) }

// Removes the earliest reminder and returns its appeal, if its day has come.
fn pop_due(edit reminders: Heap<Reminder>, today: Int) -> Size? {
  if (try reminders.peek()).day > today { return none }
  reminders.pop(is_sooner)?.appeal
}

// Whether no judge has sat yet today, which is so from the start of a day until `fill_sittings`. A
// report puts a day's sittings after its events, so this is the only time at which an appeal may
// close or be sent back. Any later, it could seem to have been heard after that.
spec fn Tribunal.is_before_sittings(self) -> Bool { @docket.is_free_from(@today, 0) }

// Whether every test case that has ruled has had its questions decided. That's so all day, except
// from the moment when a decision is final or sent back until `decide_questions` returns. It's why
// no review, sitting or report finds a question that waits for a test case which has answered it.
spec fn Tribunal.is_between_rulings(self) -> Bool {
  every question in 0..@docket.groups.size { not @docket.is_owed_ruling(question) }
}

// Runs a scenario that has been validated, given each appeal's luck.
pub fn simulate_days(scenario: Scenario, take lucks: List<Luck>) -> Report {
  proved require scenario.is_valid()
  claim rules.are_kept(result, scenario)
  claim result.backlog_by_day.size == scenario.last_day + 1

  var tribunal = Tribunal {
    scenario,
    lucks,
    docket: Docket.new(scenario.questions.size),
    history: History(scenario.questions, scenario.procedure, scenario.appeals, scenario.judges),
    benches: scenario.judges.map(Bench.new),
    tested_since: List.filled(scenario.questions.size, 0),
  }

  var backlog_by_day = List<Int>()
  for day in 0..Int(scenario.last_day) + 1 {
    invariant identical(tribunal.scenario, scenario)
    invariant not tribunal.docket.has_lead_at(:settled) and tribunal.is_between_rulings()
    invariant every question in 0..scenario.questions.size {
      not tribunal.is_overdue(question, day - 1)
        and not tribunal.has_stranded_lead(question, day - 1)
    }

    invariant if day == 0 { tribunal.reviewed == 0 }
    invariant tribunal.today == max(day - 1, 0)
    invariant if day > 0 { tribunal.has_filed_all() }
    invariant if day > 0 {
      backlog_by_day.last() == tribunal.docket.cases.size - tribunal.closed_count
    }

    proof tribunal.untested_have_no_lead()
    tribunal.today = day
    tribunal.reviewed = proof_only(0)
    tribunal.file_appeals()
    tribunal.reach_outcomes()
    tribunal.review_questions()
    tribunal.fill_sittings()
    backlog_by_day.push(tribunal.docket.cases.size - tribunal.closed_count)
  }

  waiting = tribunal.list_waiting()
  proof rules.ranks_make_no_circle(waiting, tribunal.docket.ranks)
  age = report.summarize(waiting.map(entry => entry.age))
  Report {
    waiting,
    age,
    backlog_by_day,
    sittings: tribunal.docket.sittings,
    events: tribunal.history.events,
  }
}

spec fn Tribunal.has_filed_all(self) -> Bool {
  if @scenario.appeals.get(@docket.cases.size) is some(next) { next.filed > @today }
}

fn Tribunal.file_appeals(edit self) {
  proved require @is_before_sittings()
  proved require @is_between_rulings()
  claim @is_between_rulings()
  claim @has_filed_all()

  while @scenario.appeals.get(@docket.cases.size) is some(appeal) and appeal.filed <= @today {
    invariant @is_between_rulings()

    number = @docket.cases.size
    @docket.file(appeal.questions.map(question => Size(question)))
    @progress.push(Progress { due: appeal.filed })
    @history.record_pauses(@today, [number], @docket.cases[number].holds)
    @give_notice(number, appeal.filed)
    @expect_settlement(number)
    @settle_if_answered(number)
  }
}
