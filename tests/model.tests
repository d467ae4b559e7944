// A slow, plain tribunal, written from README.md and NOTES.md. It has no queues or reminders, and
// looks at every appeal on every day. It takes each appeal's luck as given.

import /appeals { run }
import /src/luck { Luck }
import /src/scenario { Scenario }
import ./invented { invent }

type File {
  luck: Luck,
  is_filed: Bool = false,
  ready_on: Int,
  holds: Set<Int> = Set(),
  judge: Int? = none,
  days_left: Int = 0,
  final_on: Int? = none,
  closed_on: Int? = none,
}

type Issue { lead: Int? = none, paused_on: Int? = none, is_decided: Bool = false }

type Model {
  scenario: Scenario,
  files: List<File>,
  issues: List<Issue>,
  today: Int = 0,
  sittings: List<(Int, Int, Int, Bool)> = [],
}

fn Model.open(self) -> List<Int> {
  List
    .filled_by(@files.size, n => n)
    .filter(n => @files[n].is_filed and @files[n].closed_on is none)
}

fn Model.raised(self, n: Int) -> List<Int> { Set.of(@scenario.appeals[n].questions).keys() }

fn Model.leads(self, n: Int) -> Bool { @issues.any(issue => issue.lead == n) }

fn Model.lift(edit self, n: Int, question: Int) {
  if not @files[n].holds.has(question) { return }
  @files[n].holds.retain(other => other != question)
  @files[n].ready_on = @today + @scenario.procedure.notice_days
}

fn Model.lift_all(edit self, question: Int) {
  @issues[question].paused_on = none
  for n in @open() { @lift(n, question) }
}

fn Model.file_appeals(edit self) {
  for n in 0..@files.size {
    if max(@scenario.appeals[n].filed, 0) != @today { continue }
    @files[n].is_filed = true
    for question in @raised(n) {
      if @issues[question].paused_on is not none { @files[n].holds.add(question) }
    }
  }
}

fn Model.close_appeals(edit self) {
  for n in @open() {
    if @files[n].final_on != @today { continue }
    @files[n].closed_on = @today
    for question in 0..@issues.size {
      if @issues[question].lead != n { continue }
      @issues[question].is_decided = true
      @lift_all(question)
    }
  }

  for n in @open() {
    raised = @raised(n)
    is_answered = raised.size > 0 and raised.all(question => @issues[question].is_decided)
    edit file = @files[n]
    settles = file.luck.settles_on == @today or (is_answered and file.luck.settles_after_ruling)
    if settles and file.final_on is none { file.closed_on = @today }
  }
}

fn Model.review(edit self, question: Size) {
  if @issues[question].is_decided { return }
  rules = @scenario.questions[question]
  unheard = @open().filter(n => @files[n].judge is none and @raised(n).has(question))
  is_new = @issues[question].lead is none
    and rules.policy != :no_test_case
    and unheard.size >= rules.group_size
  if is_new or (@issues[question].lead is some(lead) and @files[lead].closed_on is not none) {
    free = unheard.filter(n => @files[n].holds.all(other => other == question))
    chosen = (free + unheard).get(0) else {
      @issues[question] = Issue {}
      return
    }

    @issues[question].lead = chosen
    @lift(chosen, question)
    if is_new and rules.policy == :test_case_and_pause {
      @issues[question].paused_on = @today
      for n in unheard {
        if not @leads(n) { @files[n].holds.add(question) }
      }
    }
  }

  if @issues[question].paused_on is some(start)
      and rules.longest_pause is some(limit)
      and start + limit == @today {
    @lift_all(question)
  }
}

fn Model.sit(edit self, judge: Int) {
  calendar = @scenario.judges[judge]
  if not calendar.sitting_days.has(i32(@today)) { return }
  may_start = @today <= (calendar.last_start else i32.max_value())
  ready = @open().filter(n => {
    file = @files[n]
    is_available = file.judge == judge or (file.judge is none and may_start)
    is_available and file.holds.is_empty() and file.final_on is none and file.ready_on <= @today
  })

  n = ready.min_by(each_n => (@files[each_n].judge is none, not @leads(each_n), each_n)) else return

  appeal = @scenario.appeals[n]
  procedure = @scenario.procedure
  to_argue = @raised(n).filter(question => not @issues[question].is_decided)
  argument_days = to_argue.sum(question => @scenario.questions[question].argument_days)
  edit file = @files[n]
  if file.judge is none { file.days_left = appeal.hearing_days + argument_days }
  file.judge = judge
  is_adjourned = file.luck.dice.float() < appeal.adjournment_chance
  if is_adjourned {
    file.ready_on = @today + procedure.adjournment_days
  } else {
    file.days_left -= 1
  }

  if file.days_left == 0 {
    further_days = if file.luck.is_appealed_further { procedure.further_appeal_days } else { 0 }
    file.final_on = @today + appeal.writing_days + procedure.days_to_appeal + further_days
  }

  @sittings.push((@today, judge, n, is_adjourned))
}

test "the tribunal agrees with a plain model" (seed: u64) {
  scenario = invent(seed)
  report = run(scenario)
  lucks = luck.draw(scenario)
  files = List.filled_by(lucks.size, n => {
    File { luck: lucks[n], ready_on: scenario.appeals[n].filed + scenario.procedure.notice_days }
  })

  var model = Model { scenario, files, issues: scenario.questions.map(_ => Issue {}) }
  for day in 0..=Int(scenario.last_day) {
    model.today = day
    model.file_appeals()
    model.close_appeals()
    for question in 0..model.issues.size { model.review(question) }
    for judge in 0..scenario.judges.size { model.sit(judge) }
    expect report.backlog_by_day[day] == model.open().size
  }

  expect report.sittings.map(s => (s.day, Int(s.judge), Int(s.appeal), s.is_adjourned))
    == model.sittings
  expect report.waiting.map(entry => Int(entry.appeal)) == model.open()
  for entry in report.waiting {
    expect Set.of(entry.holds.map(hold => Int(hold.question))) == model.files[entry.appeal].holds
    expect entry.holds.all(hold => model.issues[hold.question].lead == Int(hold.lead))
  }

  for event in report.events {
    if event.kind is :settled | :decision_final {
      expect model.files[event.appeal].closed_on == event.day
    }
  }
}
