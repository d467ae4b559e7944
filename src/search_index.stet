// What the docket keeps to make the search for a circle quick, or to skip it. Docket's claims say
// what has to be true of it.

part of docket

type SearchIndex {
  // For each question, the others that are blocked by it, and some that used to be.
  waiters: List<List<Size>>,
  // Whether every pick so far was made without a shortlist. If so, the oldest can't close a circle,
  // which saves searching a long chain of test cases at each pick.
  is_by_age: Bool = true,
}

// Notes that a question is about to be given a test case that has these holds.
fn SearchIndex.note_pick(edit self, question: Size, holds: [Size], has_shortlist: Bool) {
  claim @is_by_age == (old @is_by_age and not has_shortlist)
  claim every blocker in holds { blocker < @waiters.size and @waiters[blocker].has(question) }
  claim every blocker, list in old @waiters {
    every waiter in list { @waiters[blocker].has(waiter) }
  }

  if has_shortlist { @is_by_age = false }
  for blocker in holds { @waiters[blocker].push(question) }
}

// This ends each pick, which goes through the question's whole group anyway, so it adds little.
fn Docket.drop_stale_waiters(edit self, question: Size) {
  @index.waiters[question] =
    @index.waiters[question].filter(waiter => @is_blocked_by(waiter, question))
}
