// The events of a run, and what a caller can tell from them. Its rules look at nothing but the
// events, so they don't depend on how the docket keeps its own record.

import ./docket { Sitting }
import ./report { Event, EventKind, Waiting }
import ./scenario { Procedure, Question, Scenario }

pub type History {
  pub readonly events: List<Event> = [],
  pub readonly questions: ProofOnly<List<Question>>,
  pub readonly procedure: ProofOnly<Procedure>,
}
  claim is_in_order(@events)
  claim resumes_only_when_free(@events)
  claim respects_leads(@events)
  claim allows_time_to_appeal(@events, @procedure)
  claim releases_only_at_limit(@events, @questions)

pub fn History.new(questions: [Question], procedure: Procedure) -> History {
  History { questions: proof_only(questions), procedure: proof_only(procedure) }
}

pub fn History.record(edit self, day: Int, kind: EventKind, appeal: Size, question: Size? = none) {
  spec event = Event { day, kind, appeal, question }

  proved require every earlier in @events { earlier.day <= day }
  proved require if kind == :resumed { is_free(@events, appeal) }
  proved require respects_lead(@events, event)
  proved require is_on_time(@events, event, @questions)
  proved require is_not_hasty(@events, event, @procedure)
  claim @events == old @events + [event]
  claim every other: Size {
    endings(@events, other)
      == endings(old @events, other) + if closes(event, other) { 1 } else { 0 }
  }

  claim every other: Size {
    every held_by: Size {
      is_held(@events, other, held_by)
        == is_held_after(event, other, held_by, is_held(old @events, other, held_by))
    }
  }

  claim every other: Size {
    every then: Int {
      if was_free_on(old @events, then, other) and not (kind == :paused and appeal == other) {
        was_free_on(@events, then, other)
      }
    }
  }

  claim every other: Size {
    ending(@events, other) == if closes(event, other) { event } else { ending(old @events, other) }
  }

  claim every other: Size {
    lead_of(@events, other)
      == if chooses(event, other) { appeal } else { lead_of(old @events, other) }
  }

  claim every other: Size {
    tested_since(@events, other)
      == if starts_group(old @events, event, other) {
        day
      } else {
        tested_since(old @events, other)
      }
  }

  claim every other: Size {
    last_decision(@events, other)
      == if is_decision(event, other) { event } else { last_decision(old @events, other) }
  }

  @events.push(Event { day, kind, appeal, question })
}

// Records that each of these appeals is paused behind each of these questions.
pub fn History.record_pauses(edit self, day: Int, appeals: [Size], questions: [Size]) {
  proved require every earlier in @events { earlier.day <= day }
  claim every event in @events { event.day <= day }
  claim every appeal: Size { endings(@events, appeal) == endings(old @events, appeal) }
  claim every appeal: Size {
    every question: Size {
      is_held(@events, appeal, question)
        == (is_held(old @events, appeal, question)
          or (appeals.has(appeal) and questions.has(question)))
    }
  }

  claim every appeal: Size {
    every then: Int {
      if was_free_on(old @events, then, appeal) and not appeals.has(appeal) {
        was_free_on(@events, then, appeal)
      }
    }
  }

  claim every appeal: Size { ending(@events, appeal) == ending(old @events, appeal) }
  claim every question: Size { lead_of(@events, question) == lead_of(old @events, question) }

  claim every question: Size {
    tested_since(@events, question) == tested_since(old @events, question)
  }

  claim every appeal: Size {
    last_decision(@events, appeal) == last_decision(old @events, appeal)
  }

  for i, appeal in appeals {
    invariant every other: Size {
      every held_by: Size {
        is_held(@events, other, held_by)
          == (is_held(old @events, other, held_by)
            or (appeals[..i].has(other) and questions.has(held_by)))
      }
    }

    for j, question in questions {
      invariant every other: Size {
        every held_by: Size {
          is_held(@events, other, held_by)
            == (is_held(old @events, other, held_by)
              or (appeals[..i].has(other) and questions.has(held_by))
              or (other == appeal and questions[..j].has(held_by)))
        }
      }

      @record(day, :paused, appeal, question)
    }
  }
}

pub spec fn is_in_order(events: [Event]) -> Bool {
  every later in 0..events.size {
    every earlier in 0..later { events[earlier].day <= events[later].day }
  }
}

// How many times an appeal has been closed.
pub spec fn endings(events: [Event], appeal: Int) -> Int {
  events.count(event => closes(event, appeal))
}

spec fn closes(event: Event, appeal: Int) -> Bool {
  event.appeal == appeal and event.kind is :settled | :decision_final
}

// Whether an appeal has been paused behind a question, and nothing since has ended that hold.
pub spec fn is_held(events: [Event], appeal: Size, question: Size) -> Bool {
  last = events.last() else return false
  is_held_after(last, appeal, question, is_held(events[..events.size - 1], appeal, question))
}

spec fn is_held_after(event: Event, appeal: Size, question: Size, was_held: Bool) -> Bool {
  match event.kind {
    :paused => was_held or (event.appeal == appeal and event.question == question)
    :question_decided | :question_released => was_held and event.question != question
    :chosen_as_lead => was_held and not (event.appeal == appeal and event.question == question)
    :settled => was_held and event.appeal != appeal
    :resumed | :decision_written | :appealed_further | :decision_final => was_held
  }
}

pub spec fn is_free(events: [Event], appeal: Size) -> Bool {
  every question: Size { not is_held(events, appeal, question) }
}

pub spec fn resumes_only_when_free(events: [Event]) -> Bool {
  every at, event in events {
    if event.kind == :resumed { is_free(events[..at], event.appeal) }
  }
}

// Whether nothing held an appeal at the end of a day, which is when that day's sittings are listed.
pub spec fn was_free_on(events: [Event], day: Int, appeal: Size) -> Bool {
  is_free(events.filter(event => event.day <= day), appeal)
}

pub spec fn hears_only_when_free(events: [Event], sittings: [Sitting]) -> Bool {
  every sitting in sittings { was_free_on(events, sitting.day, sitting.appeal) }
}

// The waiting list gives just the holds that haven't ended, and calls those appeals paused.
pub spec fn shows_each_hold(events: [Event], waiting: [Waiting]) -> Bool {
  every entry in waiting {
    (entry.reason == :test_cases) == (entry.holds.size > 0) and every question: Size {
      is_held(events, entry.appeal, question)
        == any hold in entry.holds { hold.question == question }
    }
  }
}

// The event that closed an appeal.
pub spec fn ending(events: [Event], appeal: Size) -> Event? {
  last = events.last() else return none
  if closes(last, appeal) { last } else { ending(events[..events.size - 1], appeal) }
}

// The appeal that was last chosen as a question's test case.
pub spec fn lead_of(events: [Event], question: Size) -> Size? {
  last = events.last() else return none
  if chooses(last, question) { last.appeal } else { lead_of(events[..events.size - 1], question) }
}

spec fn chooses(event: Event, question: Size) -> Bool {
  event.kind == :chosen_as_lead and event.question == question
}

// A test case is only replaced once it has settled, and only its final decision decides a question.
spec fn respects_lead(before: [Event], event: Event) -> Bool {
  match event.kind {
    :chosen_as_lead => event.question is some(question)
      and if lead_of(before, question) is some(lead) { ending(before, lead)?.kind == :settled }
    :question_decided => event.question is some(question)
      and lead_of(before, question) == event.appeal
      and ending(before, event.appeal)?.kind == :decision_final
    else => true
  }
}

pub spec fn respects_leads(events: [Event]) -> Bool {
  every at, event in events { respects_lead(events[..at], event) }
}

// Each hold names its question's latest test case, which is still open.
pub spec fn waits_on_open_leads(events: [Event], waiting: [Waiting]) -> Bool {
  every entry in waiting {
    every hold in entry.holds {
      lead_of(events, hold.question) == hold.lead and endings(events, hold.lead) == 0
    }
  }
}

pub spec fn lost_lead_on(events: [Event], question: Size, day: Int) -> Bool {
  lead_of(events, question) is some(lead) and ending(events, lead)?.day == day
}

// The day on which a question's latest group got its first test case, and so any pause began. One
// that's chosen on the day that the last one settled is a replacement, and doesn't count.
pub spec fn tested_since(events: [Event], question: Size) -> Int? {
  last = events.last() else return none
  before = events[..events.size - 1]
  if starts_group(before, last, question) { last.day } else { tested_since(before, question) }
}

spec fn starts_group(before: [Event], event: Event, question: Size) -> Bool {
  chooses(event, question) and not lost_lead_on(before, question, event.day)
}

// The day on which a question's pause reaches its limit, if it has one.
pub spec fn release_day(events: [Event], questions: [Question], question: Size) -> Int? {
  limit = try (try questions.get(question)).longest_pause
  (try tested_since(events, question)) + limit
}

spec fn is_on_time(before: [Event], event: Event, questions: [Question]) -> Bool {
  if event.kind == :question_released {
    event.question is some(question) and release_day(before, questions, question) == event.day
  }
}

pub spec fn releases_only_at_limit(events: [Event], questions: [Question]) -> Bool {
  every at, event in events { is_on_time(events[..at], event, questions) }
}

pub spec fn has_no_overdue_hold(events: [Event], waiting: [Waiting], scenario: Scenario) -> Bool {
  every entry in waiting {
    every hold in entry.holds {
      if release_day(events, scenario.questions, hold.question) is some(day) {
        scenario.last_day < day
      }
    }
  }
}

// The event that began an appeal's time to appeal, or its further appeal if it has got that far.
pub spec fn last_decision(events: [Event], appeal: Size) -> Event? {
  last = events.last() else return none
  if is_decision(last, appeal) { last } else { last_decision(events[..events.size - 1], appeal) }
}

spec fn is_decision(event: Event, appeal: Size) -> Bool {
  event.appeal == appeal and event.kind is :decision_written | :appealed_further
}

// Whether an appeal's decision is written, and its time to appeal or further appeal is over by a
// day.
pub spec fn has_run_its_time(
  events: [Event],
  appeal: Size,
  day: Int,
  procedure: Procedure,
) -> Bool {
  began = last_decision(events, appeal) else return false
  days = if began.kind == :decision_written {
    procedure.days_to_appeal
  } else {
    procedure.further_appeal_days
  }

  day >= began.day + days
}

spec fn is_not_hasty(before: [Event], event: Event, procedure: Procedure) -> Bool {
  if event.kind is :appealed_further | :decision_final {
    has_run_its_time(before, event.appeal, event.day, procedure)
  }
}

pub spec fn allows_time_to_appeal(events: [Event], procedure: Procedure) -> Bool {
  every at, event in events { is_not_hasty(events[..at], event, procedure) }
}
