// Why the search for a circle is exact, and always leaves an appeal to pick.

part of docket

// Whether a search's list has just the questions that are marked as on its side.
spec fn lists_side(found: [Size], sides: [Side], side: Side) -> Bool {
  (every question in found { question < sides.size and sides[question] == side })
    and every question, mark in sides {
      if mark == side { found.has(question) }
    }
}

// This falls at each step from an appeal to a test case that it's paused behind.
spec fn Docket.depth(self, appeal: Size) -> Int {
  is_paused = appeal < @cases.size and @cases[appeal].holds.size > 0
  if is_paused { @ranks.of(appeal) + @ranks.most_gained + 1 } else { 0 }
}

// An appeal depends on whatever its test cases are paused behind.
spec fn Docket.depends_through(self, appeal: Size, middle: Size) -> Bool {
  if @depends_on(appeal, middle) {
    every question in @cases[middle].holds {
      @lead_if_pausing(question) is some(last) and @depends_on(appeal, last)
    }
  }
}

proof fn Docket.dependence_goes_on(self, appeal: Size) {
  require appeal < @cases.size
  decreases @depth(appeal)
  claim every middle: Size { @depends_through(appeal, middle) }

  prove every question in @cases[appeal].holds {
    every middle: Size {
      if @lead_if_pausing(question) is some(lead) { @depends_through(lead, middle) }
    }
  } by {
    if @lead_if_pausing(question) is some(next) { @dependence_goes_on(next) }
  }
}

// A question reaches whatever its blockers do.
proof fn Docket.waiters_reach_too(self, to: Size) {
  claim every from in 0..@groups.size {
    every next in 0..@groups.size {
      if @is_blocked_by(from, next) and @reaches(next, to) { @reaches(from, to) }
    }
  }
}

// If no step leaves a set of questions, none of them reaches one that's outside it.
proof fn Docket.no_way_out(self, is_inside: [Bool], from: Size, to: Size) {
  require is_inside.size == @groups.size and from < @groups.size and to < @groups.size
  require is_inside[from] and not is_inside[to]
  require every question in 0..@groups.size {
    every next in 0..@groups.size {
      if is_inside[question] and @is_blocked_by(question, next) { is_inside[next] }
    }
  }

  decreases if @lead_if_pausing(from) is some(lead) { @depth(lead) } else { 0 }
  claim not @reaches(from, to)

  if @lead_if_pausing(from) is some(lead) {
    prove every next in @cases[lead].holds { not @reaches(next, to) } by {
      @no_way_out(is_inside, next, to)
    }
  }
}

// If one appeal would close a circle, try the one that it depends on, and so on until that ends.
proof fn Docket.one_can_lead(self, question: Size, unheard: [Size], tried: Size) {
  require unheard.has(tried)
  require every appeal: Size {
    if @holds(appeal, question) { unheard.has(appeal) }
  }

  decreases @depth(tried)
  claim any appeal in unheard { not @closes_circle(question, appeal) }

  prove every other: Size {
    if @depends_on(tried, other) and @holds(other, question) {
      any appeal in unheard { not @closes_circle(question, appeal) }
    }
  } by {
    @one_can_lead(question, unheard, other)
  }
}

// The ranks once this appeal has been picked as a question's test case.
spec fn Docket.ranks_with_lead(self, question: Size, lead: Size) -> Ranks {
  if @is_safe_lead(question, lead) { return @ranks }
  @ranks.promote(
    range_list(0, @cases.size).map(appeal => appeal == lead or @depends_on(lead, appeal))
  )
}
