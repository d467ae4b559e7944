// A slow, plain tribunal, written from README.md and NOTES.md. It has no queues or reminders, and
// looks at every appeal on every day. It takes each appeal's luck as given, and luck.tests checks
// that.

import /appeals { run }
import /src/luck { Luck }
import /src/report { Event, EventKind, Hold, Reason, Waiting }
import /src/scenario { Scenario }
import ./invented { invent, invent_tangle, known_seeds, without_shortlists }

type File {
  luck: Luck,
  is_filed: Bool = false,
  ready_on: Int,
  holds: Set<Int> = Set(),
  judge: Int? = none,
  // This is known once it has been sent back.
  first_judge: Int? = none,
  days_left: Int = 0,
  // These two are known once its hearing has ended.
  written_on: Int? = none,
  final_on: Int? = none,
  closed_on: Int? = none,
}

type Issue { lead: Int? = none, paused_on: Int? = none, is_decided: Bool = false }

type Model {
  scenario: Scenario,
  files: List<File>,
  issues: List<Issue>,
  today: Int = 0,
  sittings: List<(Int, Int, Int, Bool)> = [],
  events: List<Event> = [],
  // Each pick at which the first choice would have closed a circle, and whether it was shortlisted.
  passed_over: List<Bool> = [],
}

fn Model.note(edit self, kind: EventKind, n: Int, question: Int? = none) {
  @events.push(Event { day: @today, kind, appeal: n, question: question.map(q => Size(q)) })
}

fn Model.open(self) -> List<Int> {
  List
    .filled_by(@files.size, n => n)
    .filter(n => @files[n].is_filed and @files[n].closed_on is none)
}

fn Model.raised(self, n: Int) -> List<Int> {
  Set.of(@scenario.appeals[n].questions).keys().sorted()
}

fn Model.leads(self, n: Int) -> Bool {
  @files[n].first_judge is none and @issues.any(issue => issue.lead == n)
}

fn Model.lift(edit self, n: Int, question: Int) {
  if not @files[n].holds.has(question) { return }
  @files[n].holds.retain(other => other != question)
  @files[n].ready_on = @today + @scenario.procedure.notice_days
  if @files[n].holds.is_empty() { @note(:resumed, n) }
}

fn Model.hold(edit self, n: Int, question: Int) {
  @files[n].holds.add(question)
  @note(:paused, n, question)
}

fn Model.lift_all(edit self, question: Int) {
  @issues[question].paused_on = none
  for n in @open() { @lift(n, question) }
}

fn Model.file_appeals(edit self) {
  for n in 0..@files.size {
    if max(@scenario.appeals[n].filed, 0) != @today { continue }
    @files[n].is_filed = true
    for question in @raised(n) {
      if @issues[question].paused_on is not none { @hold(n, question) }
    }

    if @settles_on_rulings(n) { @settle(n) }
  }
}

fn Model.settles_on_rulings(self, n: Int) -> Bool {
  raised = @raised(n)
  is_answered = raised.size > 0 and raised.all(question => @issues[question].is_decided)
  is_answered and @files[n].luck.settles_after_ruling
}

fn Model.settle(edit self, n: Int) {
  if @files[n].written_on is not none or @files[n].closed_on is not none { return }
  @files[n].closed_on = @today
  @note(:settled, n)
}

fn Model.close_appeals(edit self) {
  for n in @open() {
    if @files[n].luck.settles_on == @today { @settle(n) }
    written_on = @files[n].written_on else continue
    if written_on == @today { @note(:decision_written, n) }
    if @files[n].luck.is_appealed_further
        and written_on + @scenario.procedure.days_to_appeal == @today {
      @note(:appealed_further, n)
    }

    if @files[n].final_on == @today { @conclude(n) }
  }
}

fn Model.conclude(edit self, n: Int) {
  was_appealed = @files[n].luck.is_appealed_further
  if was_appealed and @files[n].luck.if_sent_back(@scenario, n, @today) is some(fresh) {
    @files[n] = File {
      luck: Luck { ..fresh, is_appealed_further: false },
      is_filed: true,
      ready_on: @today + @scenario.procedure.notice_days,
      first_judge: @files[n].judge,
    }

    @note(:sent_back, n)
  } else {
    @files[n].closed_on = @today
    @note(:decision_final, n)
  }

  @rule(n, binds: was_appealed and @scenario.procedure.further_appeals_bind)
  if @settles_on_rulings(n) or @files[n].luck.settles_on == @today { @settle(n) }
}

fn Model.rule(edit self, n: Int, binds: Bool) {
  for question in 0..@issues.size {
    is_answered = @issues[question].lead == n or (binds and @raised(n).has(question))
    if not is_answered or @issues[question].is_decided { continue }
    @issues[question].is_decided = true
    @note(:question_decided, n, question)
    @lift_all(question)
    for other in @open() {
      if @settles_on_rulings(other) { @settle(other) }
    }
  }
}

fn Model.is_stranded(self, n: Int) -> Bool {
  judge = @files[n].judge else return false
  @files[n].written_on is none
    and not @scenario.judges[judge].sitting_days.any(day => day >= @today)
}

// Tries an appeal as a question's test case, and peels off those whose test cases are already
// peeled off. A circle would be left over.
fn Model.makes_circle(self, question: Int, lead: Int) -> Bool {
  var left = @open().filter(n => not @files[n].holds.is_empty())
  loop {
    stuck = left.filter(n => {
      @files[n].holds.any(held_by => {
        if held_by == question { return n != lead and left.has(lead) }
        left.any(other => @issues[held_by].lead == other)
      })
    })

    if stuck == left { return not stuck.is_empty() }
    left = stuck
  }
}

fn Model.review(edit self, question: Size) {
  if @issues[question].is_decided { return }
  rules = @scenario.questions[question]
  unheard = @open().filter(n => {
    @files[n].judge is none and @files[n].first_judge is none and @raised(n).has(question)
  })

  is_new = @issues[question].lead is none
    and rules.policy != :no_test_case
    and unheard.size >= rules.group_size
  is_lost = @issues[question].lead is some(lead)
    and (@files[lead].closed_on is not none or @is_stranded(lead))
  if is_new or is_lost {
    free = unheard.filter(n => @files[n].holds.all(other => other == question))
    listed = rules.shortlist.filter(n => unheard.has(n))
    choices = listed + free + unheard
    if choices.is_empty() {
      @issues[question] = Issue {}
      return
    }

    chosen = choices.first_where(n => not @makes_circle(question, n)) else panic("no way out")
    if chosen != choices[0] { @passed_over.push(not listed.is_empty()) }
    @issues[question].lead = chosen
    @note(:chosen_as_lead, chosen, question)
    @lift(chosen, question)
    if is_new and rules.policy == :test_case_and_pause {
      @issues[question].paused_on = @today
      for n in unheard {
        if not @leads(n) { @hold(n, question) }
      }
    }
  }

  if @issues[question].paused_on is some(start)
      and rules.longest_pause is some(limit)
      and start + limit == @today {
    @note(:question_released, @issues[question].lead else panic("no test case"), question)
    @lift_all(question)
  }
}

fn Model.sit(edit self, judge: Int) {
  calendar = @scenario.judges[judge]
  if not calendar.sitting_days.has(i32(@today)) { return }
  may_start = @today <= (calendar.last_start else i32.max_value())
  ready = @open().filter(n => {
    file = @files[n]
    is_available =
      file.judge == judge or (file.judge is none and may_start and file.first_judge != judge)
    is_available and file.holds.is_empty() and file.final_on is none and file.ready_on <= @today
  })

  n = ready.min_by(each_n => (@files[each_n].judge is none, not @leads(each_n), each_n)) else return

  appeal = @scenario.appeals[n]
  procedure = @scenario.procedure
  to_argue = @raised(n).filter(question => not @issues[question].is_decided)
  argument_days = to_argue.sum(question => @scenario.questions[question].argument_days)
  edit file = @files[n]
  if file.judge is none { file.days_left = appeal.hearing_days + argument_days }
  file.judge = judge
  is_adjourned = file.luck.dice.float() < appeal.adjournment_chance
  if is_adjourned {
    file.ready_on = @today + procedure.adjournment_days
  } else {
    file.days_left -= 1
  }

  if file.days_left == 0 {
    further_days = if file.luck.is_appealed_further { procedure.further_appeal_days } else { 0 }
    file.written_on = @today + appeal.writing_days
    file.final_on = @today + appeal.writing_days + procedure.days_to_appeal + further_days
  }

  @sittings.push((@today, judge, n, is_adjourned))
}

fn Model.reason(self, n: Int) -> (Reason, Int?) {
  file = @files[n]
  if file.written_on is some(written_on) {
    last_chance = written_on + @scenario.procedure.days_to_appeal
    if @today < written_on { return (:written_decision, written_on) }
    if @today < last_chance { return (:time_to_appeal, last_chance) }
    return (:further_appeal, file.final_on)
  }

  if file.judge is some(judge) {
    if @today < file.ready_on { return (:adjournment, file.ready_on) }
    later_days = @scenario.judges[judge].sitting_days.filter(day => day > @today)
    return (:its_judge, later_days.min().map(day => Int(day)))
  }

  if not file.holds.is_empty() { return (:test_cases, none) }
  if @today < file.ready_on { return (:notice, file.ready_on) }
  (if file.first_judge is none { :first_hearing_day } else { :rehearing }, none)
}

fn Model.waiting(self, n: Int) -> Waiting {
  (reason, until) = @reason(n)
  holds = @files[n].holds.keys().map(question => {
    Hold { question, lead: @issues[question].lead else panic("no test case") }
  })

  age = @today - @scenario.appeals[n].filed
  Waiting { appeal: n, age, reason, until, judge: @files[n].judge.map(judge => Size(judge)), holds }
}

fn expect_agreement(scenario: Scenario) -> ignorable Model {
  report = run(scenario)
  lucks = luck.draw(scenario)
  files = List.filled_by(lucks.size, n => {
    File { luck: lucks[n], ready_on: scenario.appeals[n].filed + scenario.procedure.notice_days }
  })

  var model = Model { scenario, files, issues: scenario.questions.map(_ => Issue {}) }
  for day in 0..=Int(scenario.last_day) {
    model.today = day
    model.file_appeals()
    model.close_appeals()
    for question in 0..model.issues.size { model.review(question) }
    for judge in 0..scenario.judges.size { model.sit(judge) }
    expect report.backlog_by_day[day] == model.open().size
  }

  expect report.sittings.map(s => (s.day, Int(s.judge), Int(s.appeal), s.is_adjourned))
    == model.sittings
  expect report.events == model.events
  expect report.waiting == model.open().map(n => model.waiting(n))
  model
}

test "the tribunal agrees with a plain model" (seed: u64) { expect_agreement(invent(seed)) }

test "it agrees on each of the known seeds" {
  set_time_limit(120s)
  for seed in 0..known_seeds { expect_agreement(invent(u64(seed))) }
}

test "it agrees where test cases are tangled" (seed: u64) { expect_agreement(invent_tangle(seed)) }

test "it agrees on known tangles, which often pass over a shortlisted appeal or the oldest" {
  set_time_limit(120s)
  models = List.filled_by(known_seeds, seed => expect_agreement(invent_tangle(u64(seed))))
  expect 100 <= models.count(model => model.passed_over.has(true))
  expect 10 <= models.count(model => model.passed_over.has(false))
}

test "it agrees with no shortlists, and then passes nobody over" {
  set_time_limit(120s)
  for seed in 0..known_seeds {
    for scenario in [invent(u64(seed)), invent_tangle(u64(seed))] {
      expect expect_agreement(without_shortlists(scenario)).passed_over == []
    }
  }
}
