// Finds whether picking an appeal as a test case would make cases wait in a circle.
//
// An appeal waits directly on the test case of each question that holds it. It *depends on* those
// test cases, and on all that they depend on. The search follows those waits from question to
// question. One that's pausing, the *waiter*, is blocked by each one that holds its test case.

part of docket

// Unlike `pending_lead`, this is none for a question that has a test case but no pause.
spec fn Docket.lead_if_pausing(self, question: Size) -> Size? {
  if question < @groups.size and @groups[question].standing is :pausing(lead) { lead } else { none }
}

// Whether an appeal is paused behind another, directly or through other test cases.
spec fn Docket.depends_on(self, appeal: Size, other: Size) -> Bool {
  decreases @depth(appeal)
  claim if result {
    other < @cases.size
      and @cases[other].is_test_case
      and if @cases[other].holds.size > 0 { @ranks.of(other) < @ranks.of(appeal) }
  }

  appeal < @cases.size and any question in @cases[appeal].holds {
    @lead_if_pausing(question) is some(lead) and (lead == other or @depends_on(lead, other))
  }
}

// Whether an appeal depends on one that would wait on it, if it led this question.
spec fn Docket.closes_circle(self, question: Size, appeal: Size) -> Bool {
  any other: Size { @depends_on(appeal, other) and @holds(other, question) }
}

// Whether one question holds its group for a test case that another question holds.
fn Docket.is_blocked_by(self, waiter: Size, blocker: Size) -> Bool {
  waiter < @groups.size
    and @groups[waiter].standing is :pausing(lead)
    and @cases[lead].holds.has(blocker)
}

// Whether one question is another, or is blocked by it, directly or through others.
spec fn Docket.reaches(self, from: Size, to: Size) -> Bool {
  from == to
    or (@lead_if_pausing(from) is some(lead) and (@holds(lead, to) or @closes_circle(to, lead)))
}

// Which of two searches has found a question. One starts at the questions that hold the appeal, and
// gathers their blockers. The other starts at the question that it would lead, and gathers waiters.
type Side = unseen | blocker | waiter

// An appeal would close a circle if one of its other questions reaches this one. In a tangle,
// either end of that path may have thousands of questions beyond it. So this searches from both in
// turn, until the two searches meet or one runs out.
fn Docket.would_close_circle(self, question: Size, appeal: Size) -> Bool {
  proved require appeal < @cases.size and question < @groups.size
  claim result == @closes_circle(question, appeal)

  starts = @cases[appeal].holds.filter(other => other != question)
  if starts.is_empty() or not @is_pausing(question) { return false }

  var blockers = copy starts, waiters: List<Size> = [question], done = 0
  var sides = List.filled(@groups.size, Side.unseen)
  for at, start in starts {
    invariant every other, side in sides {
      side == if starts[..at].has(other) { Side.blocker } else { :unseen }
    }

    sides[start] = :blocker
  }

  sides[question] = :waiter

  while done < blockers.size and done < waiters.size {
    invariant lists_side(blockers, sides, :blocker) and lists_side(waiters, sides, :waiter)
    invariant sides[question] == :waiter and every start in starts { sides[start] == :blocker }

    // What each search has found really is on its side.
    invariant every other in 0..sides.size {
      if sides[other] == :blocker and @reaches(other, question) { @closes_circle(question, appeal) }
    }

    invariant every other in 0..sides.size {
      if sides[other] == :waiter { @reaches(other, question) }
    }

    // Neither has missed a neighbor of those that it has done.
    invariant every at in 0..done {
      every next in 0..sides.size {
        if @is_blocked_by(blockers[at], next) { sides[next] == :blocker }
      }
    }

    invariant every at in 0..done {
      every next in 0..sides.size {
        if @is_blocked_by(next, waiters[at]) { sides[next] == :waiter }
      }
    }

    proof @waiters_reach_too(question)
    if @add_blockers(blockers[done], edit sides, edit blockers) { return true }
    if @add_waiters(waiters[done], edit sides, edit waiters) { return true }
    done += 1
  }

  spec is_clear =
    sides.map(side => if done == blockers.size { side == :blocker } else { side != :waiter })
  prove every start in starts { not @reaches(start, question) } by {
    @no_way_out(is_clear, start, question)
  }

  false
}

// Adds the questions that block one. Returns true if the other search has found one of them.
fn Docket.add_blockers(self, from: Size, edit sides: [Side], edit found: List<Size>) -> Bool {
  proved require from < sides.size == @groups.size and lists_side(found, sides, :blocker)
  claim result
    == any next in 0..sides.size { @is_blocked_by(from, next) and (old sides)[next] == :waiter }
  claim lists_side(found, sides, :blocker)
    and found.size >= old found.size
    and every at, was in old found { found[at] == was }
  claim if not result {
    every next, side in sides {
      side == if @is_blocked_by(from, next) { Side.blocker } else { (old sides)[next] }
    }
  }

  :pausing(lead) = @groups[from].standing else return false
  for next in @cases[lead].holds {
    if sides[next] == :blocker { continue }
    if sides[next] == :waiter { return true }
    sides[next] = :blocker
    found.push(next)
  }

  false
}

// Adds the questions that one blocks. Returns true if the other search has found one of them.
fn Docket.add_waiters(self, from: Size, edit sides: [Side], edit found: List<Size>) -> Bool {
  proved require from < sides.size == @groups.size and lists_side(found, sides, :waiter)
  claim result
    == any next in 0..sides.size { @is_blocked_by(next, from) and (old sides)[next] == :blocker }
  claim lists_side(found, sides, :waiter)
    and found.size >= old found.size
    and every at, was in old found { found[at] == was }
  claim if not result {
    every next, side in sides {
      side == if @is_blocked_by(next, from) { Side.waiter } else { (old sides)[next] }
    }
  }

  prove every next in 0..sides.size {
    if @is_blocked_by(next, from) { @index.waiters[from].has(next) }
  }

  for at, next in @index.waiters[from] {
    invariant every other, side in sides {
      if @is_blocked_by(other, from) and @index.waiters[from][..at].has(other) {
        side == :waiter and (old sides)[other] != :blocker
      } else {
        side == (old sides)[other]
      }
    }

    if sides[next] == :waiter or not @is_blocked_by(next, from) { continue }
    if sides[next] == :blocker { return true }
    sides[next] = :waiter
    found.push(next)
  }

  false
}
