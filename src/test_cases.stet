// Picks test cases, pauses appeals behind them, replaces those that settle, and applies their
// rulings.

part of tribunal

fn Tribunal.review_questions(edit self) {
  for question in 0..@docket.groups.size {
    if @has_lost_lead(question) {
      @replace_lead(question)
    } else if @has_new_group(question) {
      @start_test_case(question)
    }

    @release_if_overdue(question)
  }
}

fn Tribunal.has_lost_lead(self, question: Size) -> Bool {
  @docket.pending_lead(question) is some(lead) and @docket.cases[lead].stage == :settled
}

fn Tribunal.has_new_group(self, question: Size) -> Bool {
  rules = @scenario.questions[question]
  rules.policy != :no_test_case
    and @docket.groups[question].standing == :untested
    and @docket.unheard_members(question).size >= rules.group_size
}

fn Tribunal.start_test_case(edit self, question: Size) {
  proved require question < @docket.groups.size and @docket.groups[question].standing == :untested

  @tested_since[question] = @today
  @appoint_lead(question, pauses: @scenario.questions[question].policy == :test_case_and_pause)
}

fn Tribunal.replace_lead(edit self, question: Size) {
  proved require question < @docket.groups.size and @has_lost_lead(question)

  held = @docket.held_by(question)
  @appoint_lead(question, pauses: @docket.is_pausing(question))
  @resume(held)
}

fn Tribunal.appoint_lead(edit self, question: Size, pauses: Bool) {
  proved require question < @docket.groups.size
  proved require @docket.groups[question].standing == :untested or @has_lost_lead(question)
  proved require pauses or not @docket.is_pausing(question)

  was_pausing = @docket.is_pausing(question)
  lead = @docket.appoint_lead(question, pauses) else return
  @history.record(@today, :chosen_as_lead, lead, question)
  if not was_pausing {
    @history.record_pauses(@today, @docket.held_by(question), [question])
  }

  @enqueue(lead)  // Its priority has risen.
}

fn Tribunal.release_if_overdue(edit self, question: Size) {
  :pausing(lead) = @docket.groups[question].standing else return
  limit = @scenario.questions[question].longest_pause else return
  if @today - @tested_since[question] < limit { return }

  held = @docket.held_by(question)
  @docket.release(question, lead)
  @history.record(@today, :question_released, lead, question)
  @resume(held)
}

// Takes appeals that were paused a moment ago, and gives notice to those that nothing holds now.
fn Tribunal.resume(edit self, appeals: [Size]) {
  for appeal in appeals {
    if @docket.cases[appeal].is_paused() { continue }
    @history.record(@today, :resumed, appeal)
    @give_notice(appeal, @today)
  }
}

// Decides each question that this appeal leads, now that its decision is final.
fn Tribunal.decide_questions(edit self, appeal: Size) {
  proved require appeal < @docket.cases.size and @docket.cases[appeal].stage == :decided

  for question in copy @docket.cases[appeal].questions {
    invariant appeal < @docket.cases.size and @docket.cases[appeal].stage == :decided

    if @docket.pending_lead(question) != appeal { continue }
    held = @docket.held_by(question)
    @docket.decide(question, appeal)
    @history.record(@today, :question_decided, appeal, question)
    @resume(held)
    for member in copy @docket.groups[question].members {
      invariant appeal < @docket.cases.size and @docket.cases[appeal].stage == :decided

      @settle_if_answered(member)
    }
  }
}

// The parties may settle once they know the answers to all of their questions.
fn Tribunal.settle_if_answered(edit self, appeal: Size) {
  case = @docket.cases[appeal]
  is_answered =
    not case.questions.is_empty() and case.questions.all(question => @docket.is_decided(question))
  if is_answered and case.stage.may_settle and @lucks[appeal].settles_after_ruling {
    @settle(appeal)
  }
}
