// Finds whether picking an appeal as a test case would make cases wait in a circle.

part of docket

spec fn Docket.pausing_lead(self, question: Size) -> Size? {
  if question < @groups.size and @groups[question].standing is :pausing(lead) { lead } else { none }
}

// Whether an appeal is paused behind another, directly or through other test cases.
spec fn Docket.waits_on(self, appeal: Size, other: Size) -> Bool {
  decreases @depth(appeal)
  claim if result {
    other < @cases.size
      and @cases[other].is_test_case
      and if @cases[other].holds.size > 0 { @ranks.of(other) < @ranks.of(appeal) }
  }

  appeal < @cases.size and any question in @cases[appeal].holds {
    @pausing_lead(question) is some(lead) and (lead == other or @waits_on(lead, other))
  }
}

// Whether an appeal waits on one that would wait on it, if it led this question.
spec fn Docket.closes_circle(self, question: Size, appeal: Size) -> Bool {
  any other: Size { @waits_on(appeal, other) and @holds(other, question) }
}

// Whether a question holds its group for a test case that another question holds.
fn Docket.is_held_up_by(self, question: Size, other: Size) -> Bool {
  question < @groups.size
    and @groups[question].standing is :pausing(lead)
    and @cases[lead].holds.has(other)
}

// Whether one question is another, or is held up by it, directly or through others.
spec fn Docket.leads_to(self, from: Size, to: Size) -> Bool {
  from == to
    or (@pausing_lead(from) is some(lead) and (@holds(lead, to) or @closes_circle(to, lead)))
}

// Which of two searches has found a question.
type Side = unseen | ahead | behind

// An appeal would close a circle if one of its other questions leads to this one. In a tangle,
// either end of that path may have thousands of questions beyond it. So this searches from both in
// turn, until the two searches meet or one runs out.
fn Docket.would_close_circle(self, question: Size, appeal: Size) -> Bool {
  proved require appeal < @cases.size and question < @groups.size
  claim result == @closes_circle(question, appeal)

  starts = @cases[appeal].holds.filter(other => other != question)
  if starts.is_empty() or not @is_pausing(question) { return false }

  var ahead = copy starts, behind: List<Size> = [question], done = 0
  var sides = List.filled(@groups.size, Side.unseen)
  for at, start in starts {
    invariant every other, side in sides {
      side == if starts[..at].has(other) { Side.ahead } else { :unseen }
    }

    sides[start] = :ahead
  }

  sides[question] = :behind

  while done < ahead.size and done < behind.size {
    invariant lists_side(ahead, sides, :ahead) and lists_side(behind, sides, :behind)
    invariant sides[question] == :behind and every start in starts { sides[start] == :ahead }

    // What each search has found really is on its side.
    invariant every other in 0..sides.size {
      if sides[other] == :ahead and @leads_to(other, question) { @closes_circle(question, appeal) }
    }

    invariant every other in 0..sides.size {
      if sides[other] == :behind { @leads_to(other, question) }
    }

    // Neither has missed a neighbor of those that it has done.
    invariant every at in 0..done {
      every next in 0..sides.size {
        if @is_held_up_by(ahead[at], next) { sides[next] == :ahead }
      }
    }

    invariant every at in 0..done {
      every next in 0..sides.size {
        if @is_held_up_by(next, behind[at]) { sides[next] == :behind }
      }
    }

    proof @steps_lead_on(question)
    if @step_ahead(ahead[done], edit sides, edit ahead) { return true }
    if @step_behind(behind[done], edit sides, edit behind) { return true }
    done += 1
  }

  spec is_clear =
    sides.map(side => if done == ahead.size { side == :ahead } else { side != :behind })
  prove every start in starts { not @leads_to(start, question) } by {
    @no_way_out(is_clear, start, question)
  }

  false
}

// Adds the questions that hold one up. Returns true if the other search has found one of them.
fn Docket.step_ahead(self, from: Size, edit sides: [Side], edit found: List<Size>) -> Bool {
  proved require from < sides.size == @groups.size and lists_side(found, sides, :ahead)
  claim result
    == any next in 0..sides.size { @is_held_up_by(from, next) and (old sides)[next] == :behind }
  claim lists_side(found, sides, :ahead)
    and found.size >= old found.size
    and every at, was in old found { found[at] == was }
  claim if not result {
    every next, side in sides {
      side == if @is_held_up_by(from, next) { Side.ahead } else { (old sides)[next] }
    }
  }

  :pausing(lead) = @groups[from].standing else return false
  for next in @cases[lead].holds {
    if sides[next] == :ahead { continue }
    if sides[next] == :behind { return true }
    sides[next] = :ahead
    found.push(next)
  }

  false
}

// Adds the questions that one holds up. Returns true if the other search has found one of them.
fn Docket.step_behind(self, from: Size, edit sides: [Side], edit found: List<Size>) -> Bool {
  proved require from < sides.size == @groups.size and lists_side(found, sides, :behind)
  claim result
    == any next in 0..sides.size { @is_held_up_by(next, from) and (old sides)[next] == :ahead }
  claim lists_side(found, sides, :behind)
    and found.size >= old found.size
    and every at, was in old found { found[at] == was }
  claim if not result {
    every next, side in sides {
      side == if @is_held_up_by(next, from) { Side.behind } else { (old sides)[next] }
    }
  }

  prove every next in 0..sides.size {
    if @is_held_up_by(next, from) { @held_up[from].has(next) }
  }

  for at, next in @held_up[from] {
    invariant every other, side in sides {
      if @is_held_up_by(other, from) and @held_up[from][..at].has(other) {
        side == :behind and (old sides)[other] != :ahead
      } else {
        side == (old sides)[other]
      }
    }

    if sides[next] == :behind or not @is_held_up_by(next, from) { continue }
    if sides[next] == :ahead { return true }
    sides[next] = :behind
    found.push(next)
  }

  false
}
