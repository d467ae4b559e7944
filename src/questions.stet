// The docket's record of legal questions, their test cases and the appeals that they hold.

part of docket

// A question only holds an unheard appeal of its own group, while it waits for a test case. That
// test case is either not paused or ranks ahead of it, which is why there's never a circle.
spec fn is_sound_hold(
  cases: [Case],
  groups: [Group],
  ranks: Ranks,
  appeal: Int,
  question: Int,
) -> Bool {
  0 <= appeal < cases.size
    and 0 <= question < groups.size
    and cases[appeal].stage == :unheard
    and groups[question].members.any(member => member == appeal)
    and groups[question].standing is :pausing(lead)
    and lead < cases.size
    and (cases[lead].holds.size == 0 or ranks.of(lead) < ranks.of(appeal))
}

// A hold only ends if its question is decided or released, or the appeal itself settles or takes
// over as that question's test case. The docket doesn't know the date, so that a release comes only
// at its limit is claimed of the history.
spec fn keeps_holds(before: Docket, after: Docket) -> Bool {
  before.cases.size <= after.cases.size
    and before.groups.size == after.groups.size
    and every appeal in 0..before.cases.size {
      every question in before.cases[appeal].holds {
        after.cases[appeal].holds.has(question)
          or after.cases[appeal].stage == :settled
          or (question < after.groups.size and ends_hold(after.groups[question].standing, appeal))
      }
    }
}

spec fn ends_hold(standing: Standing, appeal: Int) -> Bool {
  match standing {
    :decided(_) | :testing(_) => true
    :pausing(lead) => lead == appeal
    :untested => false
  }
}

pub spec fn Docket.holds(self, appeal: Size, question: Size) -> Bool {
  appeal < @cases.size and @cases[appeal].holds.has(question)
}

pub spec fn Docket.holds_its_group(self, question: Size) -> Bool {
  every appeal in @groups[question].members {
    case = @cases[appeal]
    if case.stage == :unheard and not case.is_test_case { case.holds.has(question) }
  }
}

pub fn Docket.is_decided(self, question: Size) -> Bool { @groups[question].standing is :decided(_) }

pub fn Docket.is_pausing(self, question: Size) -> Bool { @groups[question].standing is :pausing(_) }

// Returns the test case that a question is waiting for.
pub fn Docket.pending_lead(self, question: Size) -> Size? {
  match @groups[question].standing {
    :testing(lead) | :pausing(lead) => lead
    :untested | :decided(_) => none
  }
}

// Whether a question is waiting for a test case that's at this stage.
pub spec fn Docket.waits_at(self, question: Size, stage: Stage) -> Bool {
  question < @groups.size
    and @groups[question].standing is :testing(lead) | :pausing(lead)
    and lead < @cases.size
    and @cases[lead].stage == stage
}

pub spec fn Docket.has_lead_at(self, stage: Stage) -> Bool {
  any question in 0..@groups.size { @waits_at(question, stage) }
}

// Whether a question still waits for a test case that has answered it. That's only so for a moment.
pub spec fn Docket.is_owed_ruling(self, question: Size) -> Bool {
  question < @groups.size
    and @groups[question].standing is :testing(lead) | :pausing(lead)
    and lead < @cases.size
    and @cases[lead].has_ruled()
}

pub spec fn Docket.owes_ruling(self) -> Bool {
  any question in 0..@groups.size { @is_owed_ruling(question) }
}

// Whether no appeal has changed its stage or its judges, and no question has moved on but this one.
pub spec fn changes_one_question(before: Docket, after: Docket, question: Size) -> Bool {
  after.cases.size == before.cases.size
    and after.groups.size == before.groups.size
    and (every appeal, case in after.cases {
      was = before.cases[appeal]
      case.stage == was.stage and case.judge == was.judge and case.first_judge == was.first_judge
    })
    and every other, group in after.groups {
      if other != question { group.standing == before.groups[other].standing }
    }
}

// Whether no question has moved on, and no appeal has except by settling.
pub spec fn only_settles(before: Docket, after: Docket) -> Bool {
  after.cases.size == before.cases.size
    and after.groups == before.groups
    and every appeal, case in after.cases {
      was = before.cases[appeal]
      case.first_judge == was.first_judge
        and (case.stage == was.stage or (was.stage.may_settle and case.stage == :settled))
    }
}

fn join_groups(edit groups: [Group], questions: [Size], appeal: Size) {
  claim every question in questions {
    question < groups.size and groups[question].members.has(appeal)
  }

  claim every question in 0..groups.size {
    has_only_gained((old groups)[question], groups[question], appeal)
  }

  claim every question in 0..groups.size {
    if not questions.has(question) { groups[question].members == (old groups)[question].members }
  }

  for question in questions { groups[question].members.push(appeal) }
}

spec fn has_only_gained(before: Group, after: Group, appeal: Size) -> Bool {
  after.standing == before.standing
    and (every member in before.members { after.members.has(member) })
    and every member in after.members { member == appeal or before.members.has(member) }
}

fn Docket.unheard_members(self, question: Size) -> List<Size> {
  @groups[question].members.filter(appeal => @cases[appeal].stage == :unheard)
}

pub fn Docket.held_by(self, question: Size) -> List<Size> {
  claim every appeal: Size { result.has(appeal) == @holds(appeal, question) }

  @groups[question].members.filter(appeal => @cases[appeal].holds.has(question))
}

// Whether the group can wait for this appeal with the ranks as they are.
spec fn Docket.is_safe_lead(self, question: Size, lead: Size) -> Bool {
  is_free = every held_by in @cases[lead].holds { held_by == question }
  is_first = every appeal in @groups[question].members {
    case = @cases[appeal]
    will_wait = case.holds.has(question) or (case.stage == :unheard and not case.is_test_case)
    if will_wait and appeal != lead { @ranks.of(lead) < @ranks.of(appeal) }
  }

  @groups[question].members.has(lead) and @cases[lead].stage == :unheard and (is_free or is_first)
}

// Whether each appeal on a shortlist is in the question's group, once it has been filed.
pub spec fn Docket.may_list(self, question: Size, shortlist: [Int]) -> Bool {
  every listed in shortlist {
    if 0 <= listed < @cases.size { @groups[question].members.has(listed) }
  }
}

spec fn Docket.can_lead(self, question: Size, appeal: Int) -> Bool {
  0 <= appeal < @cases.size
    and @cases[appeal].stage == :unheard
    and not @closes_circle(question, appeal)
}

fn Docket.is_unheard(self, appeal: Int) -> Bool { @cases.get(appeal)?.stage == :unheard }

// Returns the first unheard appeal on the shortlist. Failing that, it's the oldest unheard member
// that no other question holds, or else the oldest one. Any that would close a circle is left out.
fn Docket.choose_lead(self, question: Size, shortlist: [Int]) -> Size? {
  proved require question < @groups.size and @may_list(question, shortlist)
  claim match result {
    some(lead) => @groups[question].members.has(lead)
      and @cases[lead].stage == :unheard
      and (@is_safe_lead(question, lead) or not @closes_circle(question, lead))
    none => every appeal in @groups[question].members { @cases[appeal].stage != :unheard }
  }

  // The shortlist is followed, as far as it can be without a circle.
  claim every at, listed in shortlist {
    if @can_lead(question, listed)
        and every earlier in shortlist[..at] { not @can_lead(question, earlier) } {
      result == listed
    }
  }

  claim if @is_by_age and shortlist.is_empty() and result is some(lead) {
    @is_safe_lead(question, lead)
  }

  unheard = @unheard_members(question)
  if unheard.is_empty() { return none }
  for listed in shortlist {
    if @is_unheard(listed) and not @would_close_circle(question, listed) { return listed }
  }

  free = unheard.filter(appeal => @cases[appeal].holds.all(held_by => held_by == question))
  if free.min() is some(oldest) { return oldest }
  if @is_by_age { return unheard.min() }
  proof @one_can_lead(question, unheard, unheard[0])
  unheard.first_where(appeal => not @would_close_circle(question, appeal))
}

// Gives a question a test case, and if it `pauses`, holds the rest of its unheard members. One that
// already leads another question isn't held. With nobody to lead it, the question is untested
// again.
pub fn Docket.appoint_lead(edit self, question: Size, shortlist: [Int], pauses: Bool) -> Size? {
  proved require question < @groups.size and not @is_decided(question)
  proved require pauses or not @is_pausing(question)
  proved require @may_list(question, shortlist)
  claim (result is none)
    == every appeal in @groups[question].members { @cases[appeal].stage != :unheard }
  claim if pauses { @holds_its_group(question) }
  claim @cases.size == old @cases.size and every appeal, case in @cases {
    case.stage == (old @cases)[appeal].stage
      and case.judge == (old @cases)[appeal].judge
      and case.first_judge == (old @cases)[appeal].first_judge
      and case.questions == (old @cases)[appeal].questions
      and case.is_test_case == ((old @cases)[appeal].is_test_case or result == appeal)
  }

  claim @groups.size == old @groups.size and every other, group in @groups {
    group.members == (old @groups)[other].members
      and if other != question { group.standing == (old @groups)[other].standing }
  }

  claim @groups[question].standing == match result {
    some(lead) => if pauses { Standing.pausing(lead) } else { :testing(lead) }
    none => :untested
  }

  claim if result is some(lead) { lead < @cases.size and @cases[lead].stage == :unheard }
  claim every appeal: Size {
    every other: Size {
      if other != question { @holds(appeal, other) == (old self).holds(appeal, other) }
    }
  }

  claim if (old self).is_pausing(question) and (old self).holds_its_group(question) {
    every appeal: Size {
      @holds(appeal, question) == ((old self).holds(appeal, question) and result != appeal)
    }
  }

  lead = @choose_lead(question, shortlist) else {
    @groups[question].standing = :untested
    return none
  }

  // If need be, it moves ahead of its group in rank, along with all that it depends on.
  proof @dependence_goes_on(lead)
  @ranks = proof_only(@ranks_with_lead(question, lead))
  if not shortlist.is_empty() { @is_by_age = false }
  prove @is_safe_lead(question, lead)
  @cases[lead].is_test_case = true
  @cases[lead].holds.retain(held_by => held_by != question)
  @groups[question].standing = if pauses { :pausing(lead) } else { :testing(lead) }
  list_under_each(edit @waiters, @cases[lead].holds, question)
  if pauses { @hold_members(question, lead) }
  @drop_stale_entries(question)
  lead
}

fn list_under_each(edit lists: [List<Size>], holds: [Size], question: Size) {
  claim every other in holds { other < lists.size and lists[other].has(question) }
  claim every other, list in old lists {
    every entry in list { lists[other].has(entry) }
  }

  for other in holds { lists[other].push(question) }
}

// A pick goes through the question's whole group anyway, so that's a cheap time to do this.
fn Docket.drop_stale_entries(edit self, question: Size) {
  @waiters[question] = @waiters[question].filter(other => @is_blocked_by(other, question))
}

fn Docket.hold_members(edit self, question: Size, lead: Size) {
  proved require question < @groups.size and @groups[question].standing == :pausing(lead)
  proved require @is_safe_lead(question, lead) and not @cases[lead].holds.has(question)
  claim @holds_its_group(question)
  claim every appeal in 0..@cases.size {
    was = (old @cases)[appeal]
    is_caught =
      @groups[question].members.has(appeal) and was.stage == :unheard and not was.is_test_case
    identical(@cases[appeal], Case { ..was, holds: @cases[appeal].holds }) and every other: Size {
      @cases[appeal].holds.has(other) == (was.holds.has(other) or (other == question and is_caught))
    }
  }

  for appeal in @groups[question].members {
    edit case = @cases[appeal]
    if case.stage == :unheard and not case.is_test_case { case.holds.push_unique(question) }
  }
}

pub fn Docket.decide(edit self, question: Size, by: Size) {
  proved require question < @groups.size and not @is_decided(question)
  proved require by < @cases.size and @cases[by].has_ruled()

  lift_holds(edit @cases, question, @groups[question].members)
  @groups[question].standing = :decided(by)
}

// Lets a question's appeals go without an answer. Its test case goes on.
pub fn Docket.release(edit self, question: Size, lead: Size) {
  proved require question < @groups.size and @groups[question].standing == :pausing(lead)

  lift_holds(edit @cases, question, @groups[question].members)
  @groups[question].standing = :testing(lead)
}

fn lift_holds(edit cases: [Case], question: Size, members: [Size]) {
  claim every appeal in 0..cases.size {
    was = (old cases)[appeal]
    identical(cases[appeal], Case { ..was, holds: cases[appeal].holds }) and every other: Size {
      cases[appeal].holds.has(other)
        == (was.holds.has(other)
          and not (other == question and members.any(member => member == appeal)))
    }
  }

  for appeal in members { cases[appeal].holds.retain(held_by => held_by != question) }
}
