// Why a new sitting doesn't change what the history says of earlier days.

part of history

// Whether a sitting comes after these events, and is before a judge who hasn't left.
spec fn may_follow(events: [Event], diary: Diary, sitting: Sitting) -> Bool {
  (every event in events { event.day <= sitting.day })
    and not calendars.has_left(diary.judges, sitting.judge, sitting.day)
}

proof fn groups_start_alike(events: [Event], diary: Diary, sitting: Sitting) {
  require may_follow(events, diary, sitting)
  claim every question: Size {
    tested_since(events, diary.after(sitting), question) == tested_since(events, diary, question)
  }

  if events.size > 0 {
    groups_start_alike(events[..events.size - 1], diary, sitting)
  }
}

proof fn releases_stay_on_time(
  events: [Event],
  diary: Diary,
  sitting: Sitting,
  questions: [Question],
) {
  require may_follow(events, diary, sitting) and releases_only_at_limit(events, diary, questions)
  claim releases_only_at_limit(events, diary.after(sitting), questions)

  prove every at in 0..events.size {
    is_on_time(events[..at], events[at], diary.after(sitting), questions)
  } by {
    // Each release is timed from its group's start, which hasn't moved.
    groups_start_alike(events[..at], diary, sitting)
  }
}
