// Pauses appeals behind a question, and lets them go when it's decided or released.

part of docket

// A question only holds an unheard appeal of its own group, while it waits for a test case. That
// test case is either not paused or ranks ahead of it, which is why there's never a circle.
spec fn is_sound_hold(
  cases: [Case],
  groups: [Group],
  ranks: Ranks,
  appeal: Int,
  question: Int,
) -> Bool {
  0 <= appeal < cases.size
    and 0 <= question < groups.size
    and cases[appeal].stage == :unheard
    and groups[question].members.any(member => member == appeal)
    and groups[question].standing is :pausing(lead)
    and lead < cases.size
    and (cases[lead].holds.size == 0 or ranks.of(lead) < ranks.of(appeal))
}

// A hold only ends if its question is decided or released, or the appeal itself settles or takes
// over as that question's test case. The docket doesn't know the date, so that a release comes only
// at its limit is claimed of the history.
spec fn keeps_holds(before: Docket, after: Docket) -> Bool {
  before.cases.size <= after.cases.size
    and before.groups.size == after.groups.size
    and every appeal in 0..before.cases.size {
      every question in before.cases[appeal].holds {
        after.cases[appeal].holds.has(question)
          or after.cases[appeal].stage == :settled
          or (question < after.groups.size and ends_hold(after.groups[question].standing, appeal))
      }
    }
}

spec fn ends_hold(standing: Standing, appeal: Int) -> Bool {
  match standing {
    :decided(_) | :testing(_) => true
    :pausing(lead) => lead == appeal
    :untested => false
  }
}

pub spec fn Docket.holds(self, appeal: Size, question: Size) -> Bool {
  appeal < @cases.size and @cases[appeal].holds.has(question)
}

pub spec fn Docket.holds_its_group(self, question: Size) -> Bool {
  every appeal in @groups[question].members {
    case = @cases[appeal]
    if case.stage == :unheard and not case.is_test_case { case.holds.has(question) }
  }
}

pub fn Docket.held_by(self, question: Size) -> List<Size> {
  claim every appeal: Size { result.has(appeal) == @holds(appeal, question) }

  @groups[question].members.filter(appeal => @cases[appeal].holds.has(question))
}

fn Docket.hold_members(edit self, question: Size, lead: Size) {
  proved require question < @groups.size and @groups[question].standing == :pausing(lead)
  proved require @is_safe_lead(question, lead) and not @cases[lead].holds.has(question)
  claim @holds_its_group(question)
  claim every appeal in 0..@cases.size {
    was = (old @cases)[appeal]
    is_caught =
      @groups[question].members.has(appeal) and was.stage == :unheard and not was.is_test_case
    identical(@cases[appeal], Case { ..was, holds: @cases[appeal].holds }) and every other: Size {
      @cases[appeal].holds.has(other) == (was.holds.has(other) or (other == question and is_caught))
    }
  }

  for appeal in @groups[question].members {
    edit case = @cases[appeal]
    if case.stage == :unheard and not case.is_test_case { case.holds.push_unique(question) }
  }
}

pub fn Docket.decide(edit self, question: Size, by: Size) {
  proved require question < @groups.size and not @is_decided(question)
  proved require by < @cases.size and @cases[by].has_ruled()

  lift_holds(edit @cases, question, @groups[question].members)
  @groups[question].standing = :decided(by)
}

// Lets a question's appeals go without an answer. Its test case goes on.
pub fn Docket.release(edit self, question: Size, lead: Size) {
  proved require question < @groups.size and @groups[question].standing == :pausing(lead)

  lift_holds(edit @cases, question, @groups[question].members)
  @groups[question].standing = :testing(lead)
}

fn lift_holds(edit cases: [Case], question: Size, members: [Size]) {
  claim every appeal in 0..cases.size {
    was = (old cases)[appeal]
    identical(cases[appeal], Case { ..was, holds: cases[appeal].holds }) and every other: Size {
      cases[appeal].holds.has(other)
        == (was.holds.has(other)
          and not (other == question and members.any(member => member == appeal)))
    }
  }

  for appeal in members { cases[appeal].holds.retain(held_by => held_by != question) }
}
