// Finds whether picking an appeal as a test case would make cases wait in a circle.

part of docket

spec fn Docket.pausing_lead(self, question: Size) -> Size? {
  if question < @groups.size and @groups[question].standing is :pausing(lead) { lead } else { none }
}

// Whether an appeal is paused behind another, directly or through other test cases.
spec fn Docket.waits_on(self, appeal: Size, other: Size) -> Bool {
  decreases @depth(appeal)
  claim if result {
    other < @cases.size
      and @cases[other].is_test_case
      and if @cases[other].holds.size > 0 { @ranks.of(other) < @ranks.of(appeal) }
  }

  appeal < @cases.size and any question in @cases[appeal].holds {
    @pausing_lead(question) is some(lead) and (lead == other or @waits_on(lead, other))
  }
}

// Whether an appeal waits on one that would wait on it, if it led this question.
spec fn Docket.closes_circle(self, question: Size, appeal: Size) -> Bool {
  any other: Size { @waits_on(appeal, other) and @holds(other, question) }
}

// Returns the test cases that an appeal waits on, directly or through others.
fn Docket.leads_ahead_of(self, appeal: Size) -> Set<Size> {
  proved require appeal < @cases.size
  claim every other: Size { result.has(other) == @waits_on(appeal, other) }

  proof @waits_go_on(appeal)
  var ahead = Set<Size>(), to_visit: List<Size> = [appeal]
  while to_visit.pop() is some(next) {
    // Each appeal that's found is really waited on, and is either still to visit or has had its own
    // test cases found.
    invariant to_visit.has(appeal) or @has_leads_of(ahead, appeal)
    invariant every lead in ahead { to_visit.has(lead) or @has_leads_of(ahead, lead) }
    invariant every lead in ahead { @waits_on(appeal, lead) }
    invariant every other in to_visit { other == appeal or ahead.has(other) }

    prove @waits_through(appeal, next)
    for at, question in @cases[next].holds {
      // The same holds here, but for the one that's being visited.
      invariant appeal == next or to_visit.has(appeal) or @has_leads_of(ahead, appeal)
      invariant every lead in ahead {
        lead == next or to_visit.has(lead) or @has_leads_of(ahead, lead)
      }

      invariant every lead in ahead { @waits_on(appeal, lead) }
      invariant every other in to_visit { other == appeal or ahead.has(other) }
      invariant every done in @cases[next].holds[..at] {
        @pausing_lead(done) is some(lead) and ahead.has(lead)
      }

      if @pending_lead(question) is some(lead) and ahead.add(lead) { to_visit.push(lead) }
    }
  }

  proof @search_misses_none(ahead, appeal)
  ahead
}

fn Docket.would_close_circle(self, question: Size, appeal: Size) -> Bool {
  proved require appeal < @cases.size
  claim result == @closes_circle(question, appeal)

  @leads_ahead_of(appeal).any(lead => @cases[lead].holds.has(question))
}
