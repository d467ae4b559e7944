// Terms for the tribunal's claims about its docket. Only proofs read them.

part of docket

// Whether a question is waiting for a test case that's at this stage.
pub spec fn Docket.waits_at(self, question: Size, stage: Stage) -> Bool {
  question < @groups.size
    and @groups[question].standing is :testing(lead) | :pausing(lead)
    and lead < @cases.size
    and @cases[lead].stage == stage
}

pub spec fn Docket.has_lead_at(self, stage: Stage) -> Bool {
  any question in 0..@groups.size { @waits_at(question, stage) }
}

// Whether a question still waits for a test case that has answered it. That's only so for a moment.
pub spec fn Docket.is_owed_ruling(self, question: Size) -> Bool {
  question < @groups.size
    and @groups[question].standing is :testing(lead) | :pausing(lead)
    and lead < @cases.size
    and @cases[lead].has_ruled()
}

// Whether no appeal has changed its stage or its judges, and no question has moved on but this one.
pub spec fn changes_one_question(before: Docket, after: Docket, question: Size) -> Bool {
  after.cases.size == before.cases.size
    and after.groups.size == before.groups.size
    and (every appeal, case in after.cases {
      was = before.cases[appeal]
      case.stage == was.stage and case.judge == was.judge and case.first_judge == was.first_judge
    })
    and every other, group in after.groups {
      if other != question { group.standing == before.groups[other].standing }
    }
}

// Whether just this question has moved on, and any test case that it now has needn't be replaced or
// answered today. That one hasn't settled or ruled, and can't be stranded, since it isn't part
// heard.
pub spec fn renews_lead(before: Docket, after: Docket, question: Size) -> Bool {
  changes_one_question(before, after, question)
    and not after.waits_at(question, :settled)
    and not after.is_owed_ruling(question)
    and not after.waits_at(question, :part_heard)
}

// Whether no question has moved on, and no appeal has except by settling.
pub spec fn only_settles(before: Docket, after: Docket) -> Bool {
  after.cases.size == before.cases.size
    and after.groups == before.groups
    and every appeal, case in after.cases {
      was = before.cases[appeal]
      case.first_judge == was.first_judge
        and (case.stage == was.stage or (was.stage.may_settle and case.stage == :settled))
    }
}
