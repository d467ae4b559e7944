// Ends appeals, by settlement or by a written decision and any further appeal, or sends them back.

part of tribunal

// Starts a wait after which an appeal that has been heard moves on a stage.
fn Tribunal.wait(edit self, appeal: Size, days: Int) {
  proved require appeal < @docket.cases.size
  proved require @docket.cases[appeal].stage == :awaiting_decision
    or @progress[appeal].due <= @today + days

  @progress[appeal].due = @today + days
  @outcomes.push(Reminder { day: @today + days, appeal }, is_sooner)
}

fn Tribunal.expect_settlement(edit self, appeal: Size) {
  day = @lucks[appeal].settles_on else return
  @outcomes.push(Reminder { day, appeal }, is_sooner)
}

// A reminder may have been overtaken, as when a hearing ends before the day on which the appeal
// would have settled, even if it's then sent back. So this goes by the appeal's own record.
fn Tribunal.reach_outcomes(edit self) {
  proved require @is_before_sittings()
  proved require @is_between_rulings()
  claim @is_between_rulings()

  while pop_due(edit @outcomes, @today) is some(appeal) {
    if @docket.cases[appeal].stage.may_settle {
      if @lucks[appeal].settles_on is some(day) and day <= @today { @settle(appeal) }
    } else if @progress[appeal].due <= @today {
      @end_wait(appeal)
    }
  }
}

fn Tribunal.settle(edit self, appeal: Size) {
  proved require @is_before_sittings()
  proved require appeal < @docket.cases.size and @docket.cases[appeal].stage.may_settle
  claim docket.only_settles(old @docket, @docket)
  claim history.keeps_rulings(old @history.events, @history.events, @today)

  @docket.settle(appeal)
  @closed_count += 1
  @history.record(@today, :settled, appeal)
  @leave_bench(appeal)
}

fn Tribunal.end_wait(edit self, appeal: Size) {
  proved require @is_before_sittings()
  proved require appeal < @progress.size and @progress[appeal].due <= @today
  proved require @is_between_rulings()
  claim @is_between_rulings()

  stage = @docket.cases[appeal].stage
  is_reheard = @docket.cases[appeal].was_sent_back()
  match stage {
    :awaiting_decision => {
      @wait(appeal, @scenario.procedure.days_to_appeal)
      @docket.advance(appeal, :open_to_appeal)
      @history.record(@today, :decision_written, appeal)
    }
    :open_to_appeal if @lucks[appeal].is_appealed_further and not is_reheard => {
      @wait(appeal, @scenario.procedure.further_appeal_days)
      @docket.advance(appeal, :under_appeal)
      @history.record(@today, :appealed_further, appeal)
    }
    :under_appeal if @lucks[appeal].if_sent_back(@scenario, appeal, @today) is some(fresh) => {
      @lucks[appeal] = fresh
      @send_back(appeal)
    }
    :open_to_appeal | :under_appeal => {
      @docket.advance(appeal, :decided)
      @closed_count += 1
      @history.record(@today, :decision_final, appeal)
      @decide_questions(appeal, ends_further_appeal: stage == :under_appeal)
    }
    :unheard | :part_heard | :sent_back | :decided | :settled => {}
  }
}

// The law is settled even so, and then the appeal waits as if it had been filed today.
fn Tribunal.send_back(edit self, appeal: Size) {
  proved require @is_before_sittings()
  proved require appeal < @docket.cases.size and @docket.cases[appeal].stage == :under_appeal
  proved require @progress[appeal].due <= @today
  proved require @is_between_rulings()
  claim @is_between_rulings()

  @docket.send_back(appeal)
  @history.record(@today, :sent_back, appeal)
  @give_notice(appeal, @today)
  @expect_settlement(appeal)
  @decide_questions(appeal, ends_further_appeal: true)
  @settle_if_answered(appeal)
}
