// The events of a run, and what a caller can tell from them.

import ./report { Event, EventKind }

pub type History { pub readonly events: List<Event> = [] }

pub fn History.new() -> History { History {} }

pub fn History.record(edit self, day: Int, kind: EventKind, appeal: Size, question: Size? = none) {
  @events.push(Event { day, kind, appeal, question })
}

// How many times an appeal has been closed.
pub spec fn endings(events: [Event], appeal: Int) -> Int {
  events.count(event => event.appeal == appeal and event.kind is :settled | :decision_final)
}
