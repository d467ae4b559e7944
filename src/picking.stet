// Picks a question's test case, from its shortlist or by age.

part of docket

fn Docket.unheard_members(self, question: Size) -> List<Size> {
  @groups[question].members.filter(appeal => @cases[appeal].stage == :unheard)
}

// Whether the group can wait for this appeal with the ranks as they are.
spec fn Docket.is_safe_lead(self, question: Size, lead: Size) -> Bool {
  is_free = every held_by in @cases[lead].holds { held_by == question }
  is_first = every appeal in @groups[question].members {
    case = @cases[appeal]
    will_wait = case.holds.has(question) or (case.stage == :unheard and not case.is_test_case)
    if will_wait and appeal != lead { @ranks.of(lead) < @ranks.of(appeal) }
  }

  @groups[question].members.has(lead) and @cases[lead].stage == :unheard and (is_free or is_first)
}

// Whether each appeal on a shortlist is in the question's group, once it has been filed.
pub spec fn Docket.may_list(self, question: Size, shortlist: [Int]) -> Bool {
  every listed in shortlist {
    if 0 <= listed < @cases.size { @groups[question].members.has(listed) }
  }
}

spec fn Docket.can_lead(self, question: Size, appeal: Int) -> Bool {
  0 <= appeal < @cases.size
    and @cases[appeal].stage == :unheard
    and not @closes_circle(question, appeal)
}

fn Docket.is_unheard(self, appeal: Int) -> Bool { @cases.get(appeal)?.stage == :unheard }

// Returns the first unheard appeal on the shortlist. Failing that, it's the oldest unheard member
// that no other question holds, or else the oldest one. Any that would close a circle is left out.
fn Docket.choose_lead(self, question: Size, shortlist: [Int]) -> Size? {
  proved require question < @groups.size and @may_list(question, shortlist)
  claim match result {
    some(lead) => @groups[question].members.has(lead)
      and @cases[lead].stage == :unheard
      and (@is_safe_lead(question, lead) or not @closes_circle(question, lead))
    none => every appeal in @groups[question].members { @cases[appeal].stage != :unheard }
  }

  // The shortlist is followed, as far as it can be without a circle.
  claim every at, listed in shortlist {
    if @can_lead(question, listed)
        and every earlier in shortlist[..at] { not @can_lead(question, earlier) } {
      result == listed
    }
  }

  claim if @index.is_by_age and shortlist.is_empty() and result is some(lead) {
    @is_safe_lead(question, lead)
  }

  unheard = @unheard_members(question)
  if unheard.is_empty() { return none }
  for listed in shortlist {
    if @is_unheard(listed) and not @would_close_circle(question, listed) { return listed }
  }

  free = unheard.filter(appeal => @cases[appeal].holds.all(held_by => held_by == question))
  if free.min() is some(oldest) { return oldest }
  if @index.is_by_age { return unheard.min() }
  proof @one_can_lead(question, unheard, unheard[0])
  unheard.first_where(appeal => not @would_close_circle(question, appeal))
}

// Gives a question a test case, and if it `pauses`, holds the rest of its unheard members. One that
// already leads another question isn't held. With nobody to lead it, the question is untested
// again.
pub fn Docket.appoint_lead(edit self, question: Size, shortlist: [Int], pauses: Bool) -> Size? {
  proved require question < @groups.size and not @is_decided(question)
  proved require pauses or not @is_pausing(question)
  proved require @may_list(question, shortlist)
  claim (result is none)
    == every appeal in @groups[question].members { @cases[appeal].stage != :unheard }
  claim if pauses { @holds_its_group(question) }
  claim @cases.size == old @cases.size and every appeal, case in @cases {
    case.stage == (old @cases)[appeal].stage
      and case.judge == (old @cases)[appeal].judge
      and case.first_judge == (old @cases)[appeal].first_judge
      and case.questions == (old @cases)[appeal].questions
      and case.is_test_case == ((old @cases)[appeal].is_test_case or result == appeal)
  }

  claim @groups.size == old @groups.size and every other, group in @groups {
    group.members == (old @groups)[other].members
      and if other != question { group.standing == (old @groups)[other].standing }
  }

  claim @groups[question].standing == match result {
    some(lead) => if pauses { Standing.pausing(lead) } else { :testing(lead) }
    none => :untested
  }

  claim if result is some(lead) { lead < @cases.size and @cases[lead].stage == :unheard }
  claim every appeal: Size {
    every other: Size {
      if other != question { @holds(appeal, other) == (old self).holds(appeal, other) }
    }
  }

  claim if (old self).is_pausing(question) and (old self).holds_its_group(question) {
    every appeal: Size {
      @holds(appeal, question) == ((old self).holds(appeal, question) and result != appeal)
    }
  }

  lead = @choose_lead(question, shortlist) else {
    @groups[question].standing = :untested
    return none
  }

  // If need be, it moves ahead of its group in rank, along with all that it depends on.
  proof @dependence_goes_on(lead)
  @ranks = proof_only(@ranks_with_lead(question, lead))
  @index.note_pick(question, @cases[lead].holds, has_shortlist: not shortlist.is_empty())
  prove @is_safe_lead(question, lead)
  @cases[lead].is_test_case = true
  @cases[lead].holds.retain(held_by => held_by != question)
  @groups[question].standing = if pauses { :pausing(lead) } else { :testing(lead) }
  if pauses { @hold_members(question, lead) }
  @drop_stale_waiters(question)
  lead
}
