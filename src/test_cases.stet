// Picks test cases, replaces those that settle, and applies their rulings.

part of tribunal

fn Tribunal.review_questions(edit self) {
  for question in 0..@docket.groups.size {
    if @needs_lead(question) { @appoint_lead(question) }
  }
}

fn Tribunal.needs_lead(self, question: Size) -> Bool {
  if @docket.pending_lead(question) is some(lead) { return @docket.cases[lead].stage == :settled }

  rules = @scenario.questions[question]
  rules.policy != :no_test_case
    and not @docket.is_decided(question)
    and @docket.unheard_members(question).size >= rules.group_size
}

fn Tribunal.appoint_lead(edit self, question: Size) {
  lead = @docket.appoint_lead(question) else return
  @record(:chosen_as_lead, lead, question)
  @enqueue(lead)  // Its priority has risen.
}

// Decides each question that this appeal leads, now that its decision is final.
fn Tribunal.decide_questions(edit self, appeal: Size) {
  proved require appeal < @docket.cases.size and @docket.cases[appeal].stage == :decided

  for question in copy @docket.cases[appeal].questions {
    if @docket.pending_lead(question) != appeal { continue }
    @docket.decide(question, appeal)
    @record(:question_decided, appeal, question)
    for member in copy @docket.groups[question].members { @settle_if_answered(member) }
  }
}

// The parties may settle once they know the answers to all of their questions.
fn Tribunal.settle_if_answered(edit self, appeal: Size) {
  case = @docket.cases[appeal]
  is_answered =
    not case.questions.is_empty() and case.questions.all(question => @docket.is_decided(question))
  if is_answered and case.stage.may_settle and @lucks[appeal].settles_after_ruling {
    @settle(appeal)
  }
}
