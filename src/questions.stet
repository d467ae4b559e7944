// The docket's record of legal questions and their test cases.

part of docket

pub fn Docket.is_decided(self, question: Size) -> Bool { @groups[question].standing is :decided(_) }

// Returns the test case that a question is waiting for.
pub fn Docket.pending_lead(self, question: Size) -> Size? {
  match @groups[question].standing {
    :testing(lead) => lead
    :untested | :decided(_) => none
  }
}

pub fn Docket.unheard_members(self, question: Size) -> List<Size> {
  @groups[question].members.filter(appeal => @cases[appeal].stage == :unheard)
}

// Makes the oldest unheard appeal that raises a question its test case. If there's none, the
// question goes back to being untested.
pub fn Docket.appoint_lead(edit self, question: Size) -> Size? {
  lead = @unheard_members(question).min() else {
    @groups[question].standing = :untested
    return none
  }

  @cases[lead].is_test_case = true
  @groups[question].standing = :testing(lead)
  lead
}

pub fn Docket.decide(edit self, question: Size, lead: Size) {
  proved require question < @groups.size and @pending_lead(question) == lead
  proved require lead < @cases.size and @cases[lead].stage == :decided

  @groups[question].standing = :decided(lead)
}
