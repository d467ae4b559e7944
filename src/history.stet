// The events of a run. Whoever records one has to prove that the rules allow it.

import ./calendars { Diary }
import ./docket { Sitting }
import ./report { Event, EventKind, Waiting }
import ./scenario { Appeal, Judge, Procedure, Question, Scenario }

part history_rules, history_terms, lemmas/diaries

pub type History {
  pub readonly events: List<Event> = [],
  // The scenario's time limits, and the questions that each appeal raises.
  pub readonly questions: ProofOnly<List<Question>>,
  pub readonly procedure: ProofOnly<Procedure>,
  pub readonly appeals: ProofOnly<List<Appeal>>,
  // The calendars and the sittings so far, which show when an appeal loses its judge.
  pub readonly diary: ProofOnly<Diary>,
}
  claim is_in_order(@events)
  claim resumes_only_when_free(@events)
  claim leaves_closed_alone(@events)
  claim respects_leads(@events, @diary)
  claim picks_only_unheard(@events, @diary.sittings)
  claim decides_rightly(@events, @procedure, @appeals)
  claim sends_back_once(@events)
  claim allows_time_to_appeal(@events, @procedure)
  claim releases_only_at_limit(@events, @diary, @questions)

pub fn History.new(
  questions: [Question],
  procedure: Procedure,
  appeals: [Appeal],
  judges: [Judge],
) -> History {
  History {
    questions: proof_only(questions),
    procedure: proof_only(procedure),
    appeals: proof_only(appeals),
    diary: proof_only(Diary { judges, sittings: [] }),
  }
}

// Only proofs read the diary, so this does nothing at run time.
pub fn History.note_sitting(edit self, sitting: Sitting) {
  proved require may_follow(@events, @diary, sitting)
  claim @diary.judges == old @diary.judges and @diary.sittings == old @diary.sittings + [sitting]
  claim every question: Size {
    tested_since(@events, @diary, question) == tested_since(@events, old @diary, question)
  }

  proof groups_start_alike(@events, @diary, sitting)
  proof releases_stay_on_time(@events, @diary, sitting, @questions)
  @diary = proof_only(@diary.after(sitting))
}

pub fn History.record(edit self, day: Int, kind: EventKind, appeal: Size, question: Size? = none) {
  spec event = Event { day, kind, appeal, question }

  proved require every earlier in @events { earlier.day <= day }
  proved require if kind == :resumed { is_free(@events, appeal) }
  proved require is_still_open(@events, event)
  proved require respects_lead(@events, event, @diary)
  proved require is_picked_unheard(event, @diary.sittings)
  proved require may_decide(@events, event, @procedure, @appeals)
  proved require respects_rehearing(@events, event)
  proved require is_on_time(@events, event, @diary, @questions)
  proved require is_not_hasty(@events, event, @procedure)
  claim @events == old @events + [event]

  // These say what the event does to each term, so that a caller's proof needn't read the list.
  claim every other: Size {
    endings(@events, other)
      == endings(old @events, other) + if closes(event, other) { 1 } else { 0 }
  }

  claim every other: Size {
    every held_by: Size {
      is_held(@events, other, held_by)
        == is_held_after(event, other, held_by, is_held(old @events, other, held_by))
    }
  }

  claim every other: Size {
    every then: Int {
      if was_free_on(old @events, then, other) and not (kind == :paused and appeal == other) {
        was_free_on(@events, then, other)
      }
    }
  }

  claim every other: Size {
    ending(@events, other) == if closes(event, other) { event } else { ending(old @events, other) }
  }

  claim every other: Size {
    lead_of(@events, other)
      == if chooses(event, other) { appeal } else { lead_of(old @events, other) }
  }

  claim every other: Size {
    was_replaced(@events, other)
      == (was_replaced(old @events, other) or replaces(old @events, event, other))
  }

  claim every other: Size {
    tested_since(@events, @diary, other)
      == if starts_group(old @events, event, @diary, other) {
        day
      } else {
        tested_since(old @events, @diary, other)
      }
  }

  claim every other: Size {
    last_decision(@events, other)
      == if is_decision(event, other) { event } else { last_decision(old @events, other) }
  }

  claim every other: Size {
    sent_back_on(@events, other)
      == if sends_back(event, other) { day } else { sent_back_on(old @events, other) }
  }

  claim every other: Size {
    was_decided(@events, other) == (was_decided(old @events, other) or decides(event, other))
  }

  @events.push(Event { day, kind, appeal, question })
}

// Records that each of these appeals is paused behind each of these questions.
pub fn History.record_pauses(edit self, day: Int, appeals: [Size], questions: [Size]) {
  proved require every earlier in @events { earlier.day <= day }
  proved require every appeal in appeals { endings(@events, appeal) == 0 }
  proved require every appeal in appeals { sent_back_on(@events, appeal) is none }
  claim every event in @events { event.day <= day }
  claim every appeal: Size { endings(@events, appeal) == endings(old @events, appeal) }
  claim every appeal: Size {
    every question: Size {
      is_held(@events, appeal, question)
        == (is_held(old @events, appeal, question)
          or (appeals.has(appeal) and questions.has(question)))
    }
  }

  claim every appeal: Size {
    every then: Int {
      if was_free_on(old @events, then, appeal) and not appeals.has(appeal) {
        was_free_on(@events, then, appeal)
      }
    }
  }

  claim every appeal: Size { ending(@events, appeal) == ending(old @events, appeal) }
  claim every question: Size { lead_of(@events, question) == lead_of(old @events, question) }
  claim every appeal: Size {
    was_replaced(@events, appeal) == was_replaced(old @events, appeal)
  }

  claim every question: Size {
    tested_since(@events, @diary, question) == tested_since(old @events, @diary, question)
  }

  claim every appeal: Size {
    last_decision(@events, appeal) == last_decision(old @events, appeal)
  }

  claim every appeal: Size {
    sent_back_on(@events, appeal) == sent_back_on(old @events, appeal)
  }

  claim every question: Size {
    was_decided(@events, question) == was_decided(old @events, question)
  }

  for i, appeal in appeals {
    // Each appeal so far is held by all of the questions, and no other hold has changed.
    invariant every other: Size {
      every held_by: Size {
        is_held(@events, other, held_by)
          == (is_held(old @events, other, held_by)
            or (appeals[..i].has(other) and questions.has(held_by)))
      }
    }

    for j, question in questions {
      invariant every other: Size {
        every held_by: Size {
          is_held(@events, other, held_by)
            == (is_held(old @events, other, held_by)
              or (appeals[..i].has(other) and questions.has(held_by))
              or (other == appeal and questions[..j].has(held_by)))
        }
      }

      @record(day, :paused, appeal, question)
    }
  }
}
