// The rules about a run's events. They don't look at the docket, so a slip there can't
// change what they mean.

part of history

pub spec fn is_in_order(events: [Event]) -> Bool {
  every later in 0..events.size {
    every earlier in 0..later { events[earlier].day <= events[later].day }
  }
}

pub spec fn resumes_only_when_free(events: [Event]) -> Bool {
  every at, event in events {
    if event.kind == :resumed { is_free(events[..at], event.appeal) }
  }
}

pub spec fn hears_only_when_free(events: [Event], sittings: [Sitting]) -> Bool {
  every sitting in sittings { was_free_on(events, sitting.day, sitting.appeal) }
}

pub spec fn leaves_closed_alone(events: [Event]) -> Bool {
  every at, event in events { is_still_open(events[..at], event) }
}

// An event that's about a question as a whole only names an appeal for its part in that.
spec fn is_still_open(before: [Event], event: Event) -> Bool {
  event.kind is :question_decided | :question_released or endings(before, event.appeal) == 0
}

// A day's sittings come after its events, so the day on which an appeal closes is too late.
pub spec fn hears_only_while_open(events: [Event], sittings: [Sitting]) -> Bool {
  every sitting in sittings {
    if ending(events, sitting.appeal) is some(end) { sitting.day < end.day }
  }
}

// The waiting list gives just the holds that haven't ended, and calls those appeals paused.
pub spec fn shows_each_hold(events: [Event], waiting: [Waiting]) -> Bool {
  every entry in waiting {
    (entry.reason == :test_cases) == (entry.holds.size > 0) and every question: Size {
      is_held(events, entry.appeal, question)
        == any hold in entry.holds { hold.question == question }
    }
  }
}

pub spec fn releases_only_at_limit(events: [Event], diary: Diary, questions: [Question]) -> Bool {
  every at, event in events { is_on_time(events[..at], event, diary, questions) }
}

spec fn is_on_time(before: [Event], event: Event, diary: Diary, questions: [Question]) -> Bool {
  if event.kind == :question_released {
    event.question is some(question)
      and release_day(before, diary, questions, question) == event.day
  }
}

pub spec fn has_no_overdue_hold(
  events: [Event],
  diary: Diary,
  waiting: [Waiting],
  scenario: Scenario,
) -> Bool {
  every entry in waiting {
    every hold in entry.holds {
      if release_day(events, diary, scenario.questions, hold.question) is some(day) {
        scenario.last_day < day
      }
    }
  }
}

// Each hold is by an undecided question, and names its latest test case, which is still open and
// hasn't been sent back.
pub spec fn waits_on_open_leads(events: [Event], waiting: [Waiting]) -> Bool {
  every entry in waiting {
    every hold in entry.holds {
      not was_decided(events, hold.question)
        and lead_of(events, hold.question) == hold.lead
        and endings(events, hold.lead) == 0
        and sent_back_on(events, hold.lead) is none
    }
  }
}

pub spec fn respects_leads(events: [Event], diary: Diary) -> Bool {
  every at, event in events { respects_lead(events[..at], event, diary) }
}

// A test case is only replaced once it has settled or lost its judge, and a question that has been
// decided gets no other.
spec fn respects_lead(before: [Event], event: Event, diary: Diary) -> Bool {
  if event.kind == :chosen_as_lead {
    event.question is some(question)
      and not was_decided(before, question)
      and if lead_of(before, question) is some(lead) {
        ending(before, lead)?.kind == :settled or diary.has_lost_judge(lead, event.day)
      }
  }
}

pub spec fn picks_only_unheard(events: [Event], sittings: [Sitting]) -> Bool {
  every event in events { is_picked_unheard(event, sittings) }
}

// A day's sittings come after its events, so a test case may first sit on the day that it's picked.
spec fn is_picked_unheard(event: Event, sittings: [Sitting]) -> Bool {
  if event.kind == :chosen_as_lead {
    every sitting in sittings {
      if sitting.appeal == event.appeal { event.day <= sitting.day }
    }
  }
}

pub spec fn decides_rightly(events: [Event], procedure: Procedure, appeals: [Appeal]) -> Bool {
  every at, event in events { may_decide(events[..at], event, procedure, appeals) }
}

// A question is decided once at most, on the day of a final decision or a sending back. That's its
// test case's, or where further appeals bind, the end of one that raises it.
spec fn may_decide(before: [Event], event: Event, procedure: Procedure, appeals: [Appeal]) -> Bool {
  if event.kind == :question_decided {
    event.question is some(question)
      and not was_decided(before, question)
      and rules_on(before, event.appeal, event.day)
      and (lead_of(before, question) == event.appeal
        or (procedure.further_appeals_bind
          and went_above(before, event.appeal)
          and scenario.raises(appeals, event.appeal, question)))
  }
}

pub spec fn sends_back_once(events: [Event]) -> Bool {
  every at, event in events { respects_rehearing(events[..at], event) }
}

// Only a further appeal sends a case back. From then on it isn't paused or picked as a test case,
// and has no second further appeal.
spec fn respects_rehearing(before: [Event], event: Event) -> Bool {
  (if event.kind == :sent_back {
    last_decision(before, event.appeal)?.kind == :appealed_further
  })
    and if event.kind is :paused | :chosen_as_lead | :appealed_further | :sent_back {
      sent_back_on(before, event.appeal) is none
    }
}

// A test case that was replaced never finished its hearing, so one that had lost its judge was
// stranded. The history doesn't show when a hearing ends, so this goes by what became of the
// appeal.
pub spec fn replaces_no_heard_lead(events: [Event], waiting: [Waiting]) -> Bool {
  every appeal: Size {
    if was_replaced(events, appeal) {
      sent_back_on(events, appeal) is none
        and (ending(events, appeal)?.kind == :settled or is_part_heard(waiting, appeal))
    }
  }
}

pub spec fn allows_time_to_appeal(events: [Event], procedure: Procedure) -> Bool {
  every at, event in events { is_not_hasty(events[..at], event, procedure) }
}

spec fn is_not_hasty(before: [Event], event: Event, procedure: Procedure) -> Bool {
  if event.kind is :appealed_further | :decision_final | :sent_back {
    has_run_its_time(before, event.appeal, event.day, procedure)
  }
}
