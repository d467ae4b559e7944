// Fills the judges' sitting days.

part of tribunal

import ./scenario { Day, Judge }

type Bench {
  // The judge's calendar, in order.
  sitting_days: List<Day>,
  // How many of those days have gone by.
  days_gone: Size = 0,
  last_start: Day?,
  part_heard: List<Size> = [],
  // Rehearings that this judge had to pass over. They wait here, behind an older one of the same
  // judge's that's in the queue, so that the judge needn't pass over them all on each sitting day.
  passed_over: Heap<Place> = Heap(),
}

fn Bench.new(judge: Judge) -> Bench {
  Bench { sitting_days: judge.sitting_days.sorted(), last_start: judge.last_start }
}

// Returns the judge's first sitting day on or after this one.
fn Bench.next_sitting(self, day: Int) -> Int? {
  Int(try @sitting_days.get(@sitting_days.partition_point(each_day => each_day < day)))
}

// Moves the calendar on to this day, and returns whether the judge sits then.
fn Bench.turn_to(edit self, today: Int) -> Bool {
  claim if result {
    any day in @sitting_days { day == today }
  }

  while @sitting_days.get(@days_gone) is some(day) {
    if day >= today { return day == today }
    @days_gone += 1
  }

  false
}

fn Bench.has_left_by(self, day: Int) -> Bool {
  last = @sitting_days.last() else return true
  last < day
}

fn Bench.starts_appeals_on(self, day: Int) -> Bool {
  last = @last_start else return true
  day <= last
}

// An appeal's priority for a hearing day: test cases come first, and then the oldest.
type Place { is_ordinary: Bool, appeal: Size }

Place is Ordered

fn goes_first(a: Place, b: Place) -> Bool { a < b }

fn Tribunal.place(self, appeal: Size) -> Place {
  case = @docket.cases[appeal]
  Place { is_ordinary: not case.is_test_case or case.was_sent_back(), appeal }
}

// An appeal may be in the queue twice, or stop being ready or lose its priority while it's there.
// Such an entry is dropped when it reaches the front.
fn Tribunal.enqueue(edit self, appeal: Size) { @queue.push(@place(appeal), goes_first) }

fn Tribunal.give_notice(edit self, appeal: Size, from: Int) {
  proved require appeal < @docket.cases.size
    and @docket.cases[appeal].stage is :unheard | :sent_back

  due = from + @scenario.procedure.notice_days
  @progress[appeal].due = due
  @notices.push(Reminder { day: due, appeal }, is_sooner)
}

fn Tribunal.fill_sittings(edit self) {
  proved require @is_before_sittings()

  // The day's review has left no question waiting for a lost test case, and sittings don't undo
  // that.
  proved require @is_between_rulings() and not @docket.has_lead_at(:settled)
  proved require every question in 0..@docket.groups.size {
    not @has_stranded_lead(question, @today)
  }

  claim @is_between_rulings() and not @docket.has_lead_at(:settled)
  claim every question in 0..@docket.groups.size { not @has_stranded_lead(question, @today) }
  claim @docket.groups == old @docket.groups

  // So tomorrow begins before its sittings.
  claim @docket.is_free_from(@today + 1, 0)

  while pop_due(edit @notices, @today) is some(appeal) { @enqueue(appeal) }

  for judge in 0..@benches.size {
    // Judges are taken in order, each once, so this one has no sitting yet today.
    invariant @docket.is_free_from(@today, judge)

    // A judge who sits today hasn't left, so no sitting strands a test case.
    invariant every question in 0..@docket.groups.size { not @has_stranded_lead(question, @today) }

    if not @benches[judge].turn_to(@today) { continue }
    if @next_appeal(judge) is some(appeal) { @sit(judge, appeal) }
  }
}

fn Tribunal.is_ready(self, judge: Size, appeal: Size) -> Bool {
  @docket.may_hear(judge, appeal) and @progress[appeal].due <= @today
}

// A judge goes on with a part-heard appeal before starting another.
fn Tribunal.next_appeal(edit self, judge: Size) -> Size? {
  claim if result is some(appeal) {
    appeal < @docket.cases.size and @docket.may_hear(judge, appeal)
  }

  bench = @benches[judge]
  ready = bench.part_heard.filter(appeal => @is_ready(judge, appeal))
  if ready.min_by(appeal => @place(appeal)) is some(own) { return own }
  if not bench.starts_appeals_on(@today) { return none }

  next = @take_from_queue(judge)
  @requeue_oldest(judge)
  next
}

fn Tribunal.take_from_queue(edit self, judge: Size) -> Size? {
  claim if result is some(appeal) {
    appeal < @docket.cases.size and @docket.may_hear(judge, appeal)
  }

  while @queue.pop(goes_first) is some(place) {
    if @docket.cases[place.appeal].first_judge is some(first_judge) {
      if first_judge == judge {
        @benches[judge].passed_over.push(place, goes_first)
        continue
      }

      @requeue_oldest(first_judge)
    }

    if @is_ready(judge, place.appeal) and place == @place(place.appeal) { return place.appeal }
  }

  none
}

// Puts the oldest rehearing that this judge has passed over back in the queue, for the others.
fn Tribunal.requeue_oldest(edit self, judge: Size) {
  oldest = @benches[judge].passed_over.pop(goes_first) else return
  @queue.push(oldest, goes_first)
}

fn Tribunal.hearing_length(self, appeal: Size) -> Int {
  to_argue = @docket.cases[appeal].questions.filter(question => not @docket.is_decided(question))
  argument_days = to_argue.sum(question => Int(@scenario.questions[question].argument_days))
  @scenario.appeals[appeal].hearing_days + argument_days
}

fn Tribunal.sit(edit self, judge: Size, appeal: Size) {
  proved require appeal < @docket.cases.size and @docket.may_hear(judge, appeal)
  proved require @docket.is_free_from(@today, judge)
  proved require calendars.sits_on(@scenario.judges, judge, @today)
  claim @docket.is_free_from(@today, judge + 1)
  claim every other: Size {
    if @is_stranded_on(other, @today) { (old self).is_stranded_on(other, @today) }
  }

  if @docket.cases[appeal].stage != :part_heard {
    @progress[appeal].days_left = @hearing_length(appeal)
    @benches[judge].part_heard.push(appeal)
  }

  is_adjourned = @lucks[appeal].dice.float() < @scenario.appeals[appeal].adjournment_chance
  sitting = Sitting { day: @today, judge, appeal, is_adjourned }
  @docket.book(sitting)
  @history.note_sitting(sitting)
  if is_adjourned {
    @progress[appeal].due = @today + @scenario.procedure.adjournment_days
    return
  }

  @progress[appeal].days_left -= 1
  if @progress[appeal].days_left == 0 {
    @docket.advance(appeal, :awaiting_decision)
    @leave_bench(appeal)
    @wait(appeal, @scenario.appeals[appeal].writing_days)
  }
}

fn Tribunal.leave_bench(edit self, appeal: Size) {
  judge = @docket.cases[appeal].judge else return
  @benches[judge].part_heard.retain(other => other != appeal)
}
