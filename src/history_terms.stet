// What a caller can work out from a report and its scenario alone.

part of history

// How many times an appeal has been closed.
pub spec fn endings(events: [Event], appeal: Int) -> Int {
  events.count(event => closes(event, appeal))
}

spec fn closes(event: Event, appeal: Int) -> Bool {
  event.appeal == appeal and event.kind is :settled | :decision_final
}

// The event that closed an appeal.
pub spec fn ending(events: [Event], appeal: Size) -> Event? {
  claim (result is none) == (endings(events, appeal) == 0)

  last = events.last() else return none
  if closes(last, appeal) { last } else { ending(events[..events.size - 1], appeal) }
}

// Whether an appeal has been paused behind a question, and nothing since has ended that hold.
pub spec fn is_held(events: [Event], appeal: Size, question: Size) -> Bool {
  last = events.last() else return false
  is_held_after(last, appeal, question, is_held(events[..events.size - 1], appeal, question))
}

spec fn is_held_after(event: Event, appeal: Size, question: Size, was_held: Bool) -> Bool {
  match event.kind {
    :paused => was_held or (event.appeal == appeal and event.question == question)
    :question_decided | :question_released => was_held and event.question != question
    :chosen_as_lead => was_held and not (event.appeal == appeal and event.question == question)
    :settled => was_held and event.appeal != appeal
    :resumed | :decision_written | :appealed_further | :decision_final | :sent_back => was_held
  }
}

pub spec fn is_free(events: [Event], appeal: Size) -> Bool {
  every question: Size { not is_held(events, appeal, question) }
}

// Whether nothing held an appeal at the end of a day, which is when that day's sittings are listed.
pub spec fn was_free_on(events: [Event], day: Int, appeal: Size) -> Bool {
  is_free(events.filter(event => event.day <= day), appeal)
}

// The appeal that was last chosen as a question's test case.
pub spec fn lead_of(events: [Event], question: Size) -> Size? {
  last = events.last() else return none
  if chooses(last, question) { last.appeal } else { lead_of(events[..events.size - 1], question) }
}

spec fn chooses(event: Event, question: Size) -> Bool {
  event.kind == :chosen_as_lead and event.question == question
}

// Whether another test case has been chosen for a question whose latest was this appeal.
pub spec fn was_replaced(events: [Event], appeal: Size) -> Bool {
  last = events.last() else return false
  before = events[..events.size - 1]
  replaces(before, last, appeal) or was_replaced(before, appeal)
}

spec fn replaces(before: [Event], event: Event, appeal: Size) -> Bool {
  event.kind == :chosen_as_lead
    and event.question is some(question)
    and lead_of(before, question) == appeal
}

// Whether the waiting list shows that an appeal's hearing has begun, and hasn't ended.
pub spec fn is_part_heard(waiting: [Waiting], appeal: Size) -> Bool {
  any entry in waiting {
    entry.appeal == appeal and entry.reason is :adjournment | :its_judge
  }
}

// Whether a question's latest test case had neither closed nor lost its judge by this day.
pub spec fn had_lead_on(events: [Event], diary: Diary, question: Size, day: Int) -> Bool {
  lead_of(events, question) is some(lead)
    and not diary.has_lost_judge(lead, day)
    and if ending(events, lead) is some(end) { day < end.day }
}

// The day on which a question's latest group got its first test case, and so any pause began. One
// that's chosen on the day that the last one was lost is a replacement, and doesn't count.
pub spec fn tested_since(events: [Event], diary: Diary, question: Size) -> Int? {
  last = events.last() else return none
  before = events[..events.size - 1]
  if starts_group(before, last, diary, question) {
    last.day
  } else {
    tested_since(before, diary, question)
  }
}

spec fn starts_group(before: [Event], event: Event, diary: Diary, question: Size) -> Bool {
  chooses(event, question) and not had_lead_on(before, diary, question, event.day - 1)
}

// The day on which a question's pause reaches its limit, if it has one.
pub spec fn release_day(
  events: [Event],
  diary: Diary,
  questions: [Question],
  question: Size,
) -> Int? {
  limit = try (try questions.get(question)).longest_pause
  (try tested_since(events, diary, question)) + limit
}

// The latest event that began an appeal's time to appeal or its further appeal, or sent it back.
pub spec fn last_decision(events: [Event], appeal: Size) -> Event? {
  last = events.last() else return none
  if is_decision(last, appeal) { last } else { last_decision(events[..events.size - 1], appeal) }
}

spec fn is_decision(event: Event, appeal: Size) -> Bool {
  event.appeal == appeal and event.kind is :decision_written | :appealed_further | :sent_back
}

// Whether an appeal's decision is written, and its time to appeal or its further appeal is over by
// this day.
pub spec fn has_run_its_time(
  events: [Event],
  appeal: Size,
  day: Int,
  procedure: Procedure,
) -> Bool {
  began = last_decision(events, appeal) else return false
  match began.kind {
    :decision_written => day >= began.day + procedure.days_to_appeal
    :appealed_further => day >= began.day + procedure.further_appeal_days
    else => false
  }
}

pub spec fn sent_back_on(events: [Event], appeal: Size) -> Int? {
  last = events.last() else return none
  if sends_back(last, appeal) { last.day } else { sent_back_on(events[..events.size - 1], appeal) }
}

spec fn sends_back(event: Event, appeal: Size) -> Bool {
  event.appeal == appeal and event.kind == :sent_back
}

pub spec fn is_rehearing(events: [Event], sitting: Sitting) -> Bool {
  sent_back_on(events, sitting.appeal) is some(day) and day <= sitting.day
}

pub spec fn was_decided(events: [Event], question: Size) -> Bool {
  last = events.last() else return false
  decides(last, question) or was_decided(events[..events.size - 1], question)
}

spec fn decides(event: Event, question: Size) -> Bool {
  event.kind == :question_decided and event.question == question
}

// Whether an appeal's decision became final on this day, or it was sent back.
pub spec fn rules_on(events: [Event], appeal: Size, day: Int) -> Bool {
  sent_back_on(events, appeal) == day
    or (ending(events, appeal) is some(end) and end.kind == :decision_final and end.day == day)
}

// Whether the latest court to take up an appeal was the one above, and not a judge who reheard it.
pub spec fn went_above(events: [Event], appeal: Size) -> Bool {
  last_decision(events, appeal) is some(latest) and latest.kind is :appealed_further | :sent_back
}

// Whether these later events leave each ruling, and the court that gave it, as they were.
pub spec fn keeps_rulings(before: [Event], after: [Event], day: Int) -> Bool {
  every appeal: Size {
    rules_on(after, appeal, day) == rules_on(before, appeal, day)
      and went_above(after, appeal) == went_above(before, appeal)
  }
}
