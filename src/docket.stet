// The tribunal's record of its cases. Every change goes through this module, whose claims are the
// rules that no listing policy may break.

import ./ranks { Ranks }

part circle_search, docket_terms, holds, picking, search_index, lemmas/waits

pub table Stage     | may_settle: Bool | is_open: Bool {
  unheard           | true             | true
  part_heard        | true             | true
  awaiting_decision | false            | true
  open_to_appeal    | false            | true
  under_appeal      | false            | true
  sent_back         | true             | true
  decided           | false            | false
  settled           | false            | false
}

// The stages that an appeal goes through once a hearing has begun, unless it settles or is sent
// back.
table follows(from: Stage, to: Stage) -> Bool {
  :part_heard        | :awaiting_decision        => true
  :awaiting_decision | :open_to_appeal           => true
  :open_to_appeal    | :under_appeal or :decided => true
  :under_appeal      | :decided                  => true
  _                  | _                         => false
}

pub data Case {
  questions: List<Size>,
  stage: Stage = :unheard,
  // The judge before whom its hearing began, or its rehearing if it has been sent back.
  judge: Size? = none,
  // If it has been sent back, the judge who first heard it.
  first_judge: Size? = none,
  is_test_case: Bool = false,
  // The questions that it's paused behind.
  holds: List<Size> = [],
}

pub fn Case.is_paused(self) -> Bool { not @holds.is_empty() }

pub fn Case.was_sent_back(self) -> Bool { @first_judge is not none }

// Whether it has answered the questions that it leads.
pub spec fn Case.has_ruled(self) -> Bool { @stage == :decided or @was_sent_back() }

// How far a legal question has got. Its lead is the appeal that serves as its test case. Only a
// question that's `pausing` holds other appeals.
pub type Standing = untested | testing(lead: Size) | pausing(lead: Size) | decided(by: Size)

pub data Group {
  standing: Standing = :untested,
  // The appeals that raise the question, oldest first.
  members: List<Size> = [],
}

// One day of one judge's time.
pub data Sitting { day: Int, judge: Size, appeal: Size, is_adjourned: Bool }

pub type Docket {
  // The appeals that have been filed so far, by their numbers.
  pub readonly cases: List<Case> = [],
  // The group for each question.
  pub readonly groups: List<Group>,
  // How many unheard appeals raise each question.
  pub readonly unheard_counts: List<Int>,
  pub readonly sittings: List<Sitting> = [],
  index: SearchIndex,
  pub readonly ranks: ProofOnly<Ranks> = proof_only(Ranks {}),
}
  // Sittings are in strict order of day and judge, so no judge is booked twice.
  claim every later in 0..@sittings.size {
    every earlier in 0..later {
      comes_before(@sittings[earlier], @sittings[later].day, @sittings[later].judge)
    }
  }
  // Every sitting of an appeal is before the judge that it has, or had until it was sent back.
  claim every sitting in @sittings {
    sitting.appeal < @cases.size
      and (@cases[sitting.appeal].judge == sitting.judge
        or @cases[sitting.appeal].first_judge == sitting.judge)
  }
  claim every case in @cases { has_sound_judges(case) }
  claim every appeal, case in @cases {
    if case.stage == :part_heard {
      any sitting in @sittings { sitting.appeal == appeal and case.judge == sitting.judge }
    }
  }
  // A question is only decided by a decision that's final, or by a case being sent back.
  claim every group in @groups {
    if group.standing is :decided(by) { by < @cases.size and @cases[by].has_ruled() }
  }
  claim every group in @groups {
    if group.standing is :pausing(lead) { lead < @cases.size and @cases[lead].is_test_case }
  }
  claim every group in @groups {
    if group.standing is :testing(lead) | :pausing(lead) {
      lead < @cases.size and group.members.has(lead)
    }
  }
  claim every question, group in @groups {
    every appeal in group.members {
      appeal < @cases.size and @cases[appeal].questions.has(question)
    }
  }
  claim @unheard_counts.size == @groups.size
  claim every question, count in @unheard_counts {
    count == @cases.count(case => case.stage == :unheard and case.questions.has(question))
  }
  claim every case in @cases { has_no_repeat(case.questions) }
  // The index misses no waiter, and no rank has moved while every pick is by age.
  claim @index.waiters.size == @groups.size
  claim every question, group in @groups {
    if group.standing is :pausing(lead) {
      every other in @cases[lead].holds {
        other < @index.waiters.size and @index.waiters[other].has(question)
      }
    }
  }
  claim @ranks.covers(@cases.size) and if @index.is_by_age { @ranks.gains.size == 0 }
  claim every appeal in 0..@cases.size {
    every question in @cases[appeal].holds {
      is_sound_hold(@cases, @groups, @ranks, appeal, question)
    }
  }
  claim every method { keeps_holds(old self, self) }

// A rehearing is before another judge, and has no further appeal.
spec fn has_sound_judges(case: Case) -> Bool {
  (if case.was_sent_back() { case.judge != case.first_judge }) and match case.stage {
    :unheard => case.judge is none and not case.was_sent_back()
    :sent_back => case.judge is none and case.was_sent_back()
    :under_appeal => case.judge is not none and not case.was_sent_back()
    :part_heard | :awaiting_decision | :open_to_appeal | :decided => case.judge is not none
    :settled => true
  }
}

spec fn has_no_repeat(questions: [Size]) -> Bool {
  every later in 0..questions.size {
    every earlier in 0..later { questions[earlier] != questions[later] }
  }
}

spec fn comes_before(sitting: Sitting, day: Int, judge: Int) -> Bool {
  sitting.day < day or (sitting.day == day and sitting.judge < judge)
}

// Whether nothing is booked for this judge on this day, or for any later judge or day.
pub spec fn Docket.is_free_from(self, day: Int, judge: Int) -> Bool {
  every sitting in @sittings { comes_before(sitting, day, judge) }
}

pub fn Docket.new(question_count: Size) -> Docket {
  Docket {
    groups: List.filled(question_count, Group {}),
    unheard_counts: List.filled(question_count, 0),
    index: SearchIndex { waiters: List.filled(question_count, []) },
  }
}

pub fn Docket.is_decided(self, question: Size) -> Bool { @groups[question].standing is :decided(_) }

pub fn Docket.is_pausing(self, question: Size) -> Bool { @groups[question].standing is :pausing(_) }

// Returns the test case that a question is waiting for.
pub fn Docket.pending_lead(self, question: Size) -> Size? {
  match @groups[question].standing {
    :testing(lead) | :pausing(lead) => lead
    :untested | :decided(_) => none
  }
}

// Enters the next appeal in the register.
pub fn Docket.file(edit self, raised: [Size]) {
  claim @cases.size == old @cases.size + 1
  claim every question in @cases[@cases.size - 1].questions { raised.has(question) }
  claim every question in raised { @groups[question].members.has(@cases.size - 1) }
  claim every question, group in old @groups {
    every appeal in group.members { @groups[question].members.has(appeal) }
  }

  // It's paused behind each of its questions that holds others.
  claim every question in raised {
    @cases[@cases.size - 1].holds.has(question) == @is_pausing(question)
  }

  claim every question in 0..@groups.size {
    if @is_pausing(question) and (old self).holds_its_group(question) { @holds_its_group(question) }
  }

  var questions = raised.sorted()
  questions.dedup()
  holds = questions.filter(question => @is_pausing(question))
  join_groups(edit @groups, questions, @cases.size)
  add_to_each(edit @unheard_counts, questions, 1)
  @cases.push(Case { questions, holds })
}

fn join_groups(edit groups: [Group], questions: [Size], appeal: Size) {
  claim every question in questions {
    question < groups.size and groups[question].members.has(appeal)
  }

  claim every question in 0..groups.size {
    has_only_gained((old groups)[question], groups[question], appeal)
  }

  claim every question in 0..groups.size {
    if not questions.has(question) { groups[question].members == (old groups)[question].members }
  }

  for question in questions { groups[question].members.push(appeal) }
}

spec fn has_only_gained(before: Group, after: Group, appeal: Size) -> Bool {
  after.standing == before.standing
    and (every member in before.members { after.members.has(member) })
    and every member in after.members { member == appeal or before.members.has(member) }
}

fn add_to_each(edit counts: [Int], questions: [Size], change: Int) {
  proved require has_no_repeat(questions)
  claim every question, count in counts {
    count == (old counts)[question] + if questions.has(question) { change } else { 0 }
  }

  for question in questions { counts[question] += change }
}

pub fn Docket.may_hear(self, judge: Size, appeal: Size) -> Bool {
  case = @cases[appeal]
  if case.stage == :unheard { return not case.is_paused() }
  if case.stage == :sent_back { return case.first_judge != judge }
  case.stage == :part_heard and case.judge == judge
}

pub fn Docket.book(edit self, sitting: Sitting) {
  proved require sitting.appeal < @cases.size and @may_hear(sitting.judge, sitting.appeal)
  proved require @is_free_from(sitting.day, sitting.judge)
  claim @sittings == old @sittings + [sitting]

  if @cases[sitting.appeal].stage == :unheard {
    add_to_each(edit @unheard_counts, @cases[sitting.appeal].questions, -1)
  }

  @cases[sitting.appeal].stage = :part_heard
  @cases[sitting.appeal].judge = sitting.judge
  @sittings.push(sitting)
}

pub fn Docket.advance(edit self, appeal: Size, stage: Stage) {
  proved require appeal < @cases.size and follows(@cases[appeal].stage, stage)
  proved require if stage == :under_appeal { not @cases[appeal].was_sent_back() }

  @cases[appeal].stage = stage
}

pub fn Docket.send_back(edit self, appeal: Size) {
  proved require appeal < @cases.size and @cases[appeal].stage == :under_appeal

  @cases[appeal].stage = :sent_back
  @cases[appeal].first_judge = @cases[appeal].judge
  @cases[appeal].judge = none
}

pub fn Docket.settle(edit self, appeal: Size) {
  proved require appeal < @cases.size and @cases[appeal].stage.may_settle

  if @cases[appeal].stage == :unheard {
    add_to_each(edit @unheard_counts, @cases[appeal].questions, -1)
  }

  @cases[appeal].stage = :settled
  @cases[appeal].holds.clear()
}
