// Why the search for a circle is exact, and always leaves an appeal to pick.

part of docket

// Whether these include each test case that an appeal is paused behind.
spec fn Docket.has_leads_of(self, leads: Set<Size>, appeal: Size) -> Bool {
  appeal < @cases.size and every question in @cases[appeal].holds {
    @pausing_lead(question) is some(lead) and leads.has(lead)
  }
}

// This falls at each step from an appeal to a test case that it's paused behind.
spec fn Docket.depth(self, appeal: Size) -> Int {
  is_paused = appeal < @cases.size and @cases[appeal].holds.size > 0
  if is_paused { @ranks.of(appeal) + @ranks.most_gained + 1 } else { 0 }
}

// An appeal waits on whatever its test cases are paused behind.
spec fn Docket.waits_through(self, appeal: Size, middle: Size) -> Bool {
  if @waits_on(appeal, middle) {
    every question in @cases[middle].holds {
      @pausing_lead(question) is some(last) and @waits_on(appeal, last)
    }
  }
}

proof fn Docket.waits_go_on(self, appeal: Size) {
  require appeal < @cases.size
  decreases @depth(appeal)
  claim every middle: Size { @waits_through(appeal, middle) }

  prove every question in @cases[appeal].holds {
    every middle: Size {
      if @pausing_lead(question) is some(lead) { @waits_through(lead, middle) }
    }
  } by {
    if @pausing_lead(question) is some(next) { @waits_go_on(next) }
  }
}

// A set that nothing leads out of has all that an appeal waits on.
proof fn Docket.search_misses_none(self, leads: Set<Size>, appeal: Size) {
  require @has_leads_of(leads, appeal) and every lead in leads { @has_leads_of(leads, lead) }
  decreases @depth(appeal)
  claim every other: Size {
    if @waits_on(appeal, other) { leads.has(other) }
  }

  prove every question in @cases[appeal].holds {
    every other: Size {
      if @pausing_lead(question) is some(lead) and @waits_on(lead, other) { leads.has(other) }
    }
  } by {
    if @pausing_lead(question) is some(next) { @search_misses_none(leads, next) }
  }
}

// If one appeal would close a circle, try the one that it waits on, and so on until that ends.
proof fn Docket.one_can_lead(self, question: Size, unheard: [Size], tried: Size) {
  require unheard.has(tried)
  require every appeal: Size {
    if @holds(appeal, question) { unheard.has(appeal) }
  }

  decreases @depth(tried)
  claim any appeal in unheard { not @closes_circle(question, appeal) }

  prove every other: Size {
    if @waits_on(tried, other) and @holds(other, question) {
      any appeal in unheard { not @closes_circle(question, appeal) }
    }
  } by {
    @one_can_lead(question, unheard, other)
  }
}

// The ranks once this appeal has been picked as a question's test case.
spec fn Docket.ranks_with_lead(self, question: Size, lead: Size) -> Ranks {
  if @is_safe_lead(question, lead) { return @ranks }
  @ranks.promote(
    range_list(0, @cases.size).map(appeal => appeal == lead or @waits_on(lead, appeal))
  )
}
