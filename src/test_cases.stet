// Picks test cases, pauses appeals behind them, replaces those that settle or are stranded, and
// applies their rulings.

part of tribunal

fn Tribunal.review_questions(edit self) {
  proved require @is_between_rulings()
  proved require @reviewed == 0
  claim @is_between_rulings() and not @docket.has_lead_at(:settled)
  claim every question in 0..@docket.groups.size { not @has_stranded_lead(question, @today) }
  claim every question in 0..@docket.groups.size { not @is_overdue(question, @today) }

  for question in 0..@docket.groups.size {
    invariant @is_between_rulings()

    // Each question that has been reviewed no longer waits for a test case that has settled.
    invariant every earlier in 0..question { not @docket.waits_at(earlier, :settled) }

    // Nor does it wait for one that's stranded.
    invariant every earlier in 0..question { not @has_stranded_lead(earlier, @today) }

    // It's within its limit, or has been released.
    invariant every earlier in 0..question { not @is_overdue(earlier, @today) }
    invariant @reviewed == question

    @reviewed = proof_only(question + 1)
    if @has_lost_lead(question) {
      @replace_lead(question)
    } else if @has_new_group(question) {
      @start_test_case(question)
    }

    @release_if_overdue(question)
  }
}

fn Tribunal.has_lost_lead(self, question: Size) -> Bool {
  @docket.pending_lead(question) is some(lead)
    and (@docket.cases[lead].stage == :settled or @is_stranded(lead))
}

// Whether an appeal's hearing has begun, and can never end.
fn Tribunal.is_stranded(self, appeal: Size) -> Bool {
  claim result == @is_stranded_on(appeal, @today)

  case = @docket.cases[appeal]
  case.stage == :part_heard and case.judge is some(judge) and @benches[judge].has_left_by(@today)
}

// This is asked of each question on each day, so its time mustn't depend on the group's size.
fn Tribunal.has_new_group(self, question: Size) -> Bool {
  // A group size of 0 counts as 1. Otherwise a question with nobody unheard would try for a test
  // case on every day. That would find none, but only after going through all of its past appeals.
  claim if result { @docket.unheard_counts[question] > 0 }

  rules = @scenario.questions[question]
  rules.policy != :no_test_case
    and @docket.groups[question].standing == :untested
    and @docket.unheard_counts[question] >= max(rules.group_size, 1)
}

fn Tribunal.start_test_case(edit self, question: Size) {
  proved require question < @docket.groups.size and @docket.groups[question].standing == :untested
  proved require question < @reviewed
    and not history.had_lead_on(@history.events, @history.diary, question, @today - 1)
  claim every other in 0..@tested_since.size {
    if other != question { @tested_since[other] == (old @tested_since)[other] }
  }

  claim docket.renews_lead(old @docket, @docket, question)

  @tested_since[question] = @today
  @appoint_lead(question, pauses: @scenario.questions[question].policy == :test_case_and_pause)
}

fn Tribunal.replace_lead(edit self, question: Size) {
  proved require question < @docket.groups.size and @has_lost_lead(question)
  proved require question < @reviewed and not @docket.is_owed_ruling(question)
  claim docket.renews_lead(old @docket, @docket, question)

  held = @docket.held_by(question)
  @appoint_lead(question, pauses: @docket.is_pausing(question))
  @resume(held)
}

fn Tribunal.appoint_lead(edit self, question: Size, pauses: Bool) {
  proved require question < @docket.groups.size and question < @reviewed
  proved require not @docket.is_owed_ruling(question)
  proved require @has_lost_lead(question)
    or (@docket.groups[question].standing == :untested
      and @tested_since[question] == @today
      and not history.had_lead_on(@history.events, @history.diary, question, @today - 1))
  proved require if pauses {
    @docket.is_pausing(question) or @tested_since[question] == @today
  }

  proved require pauses or not @docket.is_pausing(question)
  claim docket.renews_lead(old @docket, @docket, question)

  was_pausing = @docket.is_pausing(question)
  shortlist = @scenario.questions[question].shortlist
  lead = @docket.appoint_lead(question, shortlist, pauses) else return
  @history.record(@today, :chosen_as_lead, lead, question)
  if not was_pausing {
    @history.record_pauses(@today, @docket.held_by(question), [question])
  }

  @enqueue(lead)  // Its priority has risen.
}

fn Tribunal.release_if_overdue(edit self, question: Size) {
  proved require question < @docket.groups.size
  claim docket.changes_one_question(old @docket, @docket, question)
  claim every stage: Stage {
    @docket.waits_at(question, stage) == (old @docket).waits_at(question, stage)
  }

  claim @docket.is_owed_ruling(question) == (old @docket).is_owed_ruling(question)
  claim @has_stranded_lead(question, @today) == (old self).has_stranded_lead(question, @today)
  claim not @is_overdue(question, @today)

  :pausing(lead) = @docket.groups[question].standing else return
  limit = @scenario.questions[question].longest_pause else return
  if @today - @tested_since[question] < limit { return }

  held = @docket.held_by(question)
  @docket.release(question, lead)
  @history.record(@today, :question_released, lead, question)
  @resume(held)
}

// Takes appeals that were paused a moment ago, and gives notice to those that nothing holds now.
fn Tribunal.resume(edit self, appeals: [Size]) {
  proved require every appeal in appeals {
    appeal < @docket.cases.size and @docket.cases[appeal].stage == :unheard
  }

  claim @docket == old @docket
  claim history.keeps_rulings(old @history.events, @history.events, @today)

  for appeal in appeals {
    if @docket.cases[appeal].is_paused() { continue }
    @history.record(@today, :resumed, appeal)
    @give_notice(appeal, @today)
  }
}

// Decides each question that this appeal leads, now that its decision is final or it's sent back. A
// further appeal that binds decides its other undecided questions too.
fn Tribunal.decide_questions(edit self, appeal: Size, ends_further_appeal: Bool) {
  proved require @is_before_sittings()
  proved require appeal < @docket.cases.size and history.rules_on(@history.events, appeal, @today)
  proved require if ends_further_appeal { history.went_above(@history.events, appeal) }
  proved require every question in 0..@docket.groups.size {
    if @docket.is_owed_ruling(question) { @docket.pending_lead(question) == appeal }
  }

  claim @is_between_rulings()

  binds = ends_further_appeal and @scenario.procedure.further_appeals_bind
  raised = copy @docket.cases[appeal].questions
  for at, question in raised {
    invariant every other in 0..@docket.groups.size {
      if @docket.is_owed_ruling(other) {
        @docket.pending_lead(other) == appeal and raised[at..].has(other)
      }
    }

    invariant history.keeps_rulings(old @history.events, @history.events, @today)

    if @docket.is_decided(question) { continue }
    if not binds and @docket.pending_lead(question) != appeal { continue }
    @decide_question(question, appeal)
    @settle_on_ruling(question)
  }
}

fn Tribunal.decide_question(edit self, question: Size, by: Size) {
  proved require question < @docket.groups.size and not @docket.is_decided(question)
  proved require by < @docket.cases.size and history.rules_on(@history.events, by, @today)
  proved require @docket.pending_lead(question) == by
    or (@scenario.procedure.further_appeals_bind
      and history.went_above(@history.events, by)
      and scenario.raises(@scenario.appeals, by, question))
  claim docket.changes_one_question(old @docket, @docket, question)
  claim history.keeps_rulings(old @history.events, @history.events, @today)
  claim @docket.is_decided(question)

  held = @docket.held_by(question)
  @docket.decide(question, by)
  @history.record(@today, :question_decided, by, question)
  @resume(held)
}

fn Tribunal.settle_on_ruling(edit self, question: Size) {
  proved require @is_before_sittings()
  claim docket.only_settles(old @docket, @docket)
  claim history.keeps_rulings(old @history.events, @history.events, @today)

  for member in copy @docket.groups[question].members { @settle_if_answered(member) }
}

// The parties may settle once they know the answers to all of their questions.
fn Tribunal.settle_if_answered(edit self, appeal: Size) {
  proved require @is_before_sittings()
  claim docket.only_settles(old @docket, @docket)
  claim history.keeps_rulings(old @history.events, @history.events, @today)

  case = @docket.cases[appeal]
  is_answered =
    not case.questions.is_empty() and case.questions.all(question => @docket.is_decided(question))
  if is_answered and case.stage.may_settle and @lucks[appeal].settles_after_ruling {
    @settle(appeal)
  }
}
