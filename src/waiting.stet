// Says what each open appeal is waiting for at the end of a day.

part of tribunal

import ./report { Hold, Reason, Waiting }

fn Tribunal.list_waiting(self) -> List<Waiting> {
  // Each open appeal is listed once, and no closed one is.
  claim result.map(entry => Int(entry.appeal))
    == range_list(0, @docket.cases.size).filter(appeal => @docket.cases[appeal].stage.is_open)
  claim every appeal: Size {
    is_open = appeal < @docket.cases.size and @docket.cases[appeal].stage.is_open
    result.count(entry => entry.appeal == appeal) == if is_open { 1 } else { 0 }
  }

  claim result.size == @docket.cases.size - @closed_count
  claim every entry in result { @shows_holds(entry) }
  claim every appeal: Size {
    history.is_part_heard(result, appeal)
      == (appeal < @docket.cases.size and @docket.cases[appeal].stage == :part_heard)
  }

  claim history.shows_each_hold(@history.events, result)

  var waiting = List<Waiting>()
  for appeal, case in @docket.cases {
    invariant waiting.size == appeal - @docket.cases[..appeal].count(each => not each.stage.is_open)

    (reason, until) = @reason_for(appeal) else continue
    age = @today - @scenario.appeals[appeal].filed
    holds = case.holds.map(question => @hold(question))

    // This step keeps the proof quick.
    prove every question: Size {
      history.is_held(@history.events, appeal, question)
        == any hold in holds { hold.question == question }
    }

    waiting.push(Waiting { appeal, age, reason, until, judge: case.judge, holds })
  }

  waiting
}

spec fn Tribunal.shows_holds(self, entry: Waiting) -> Bool {
  entry.appeal < @docket.cases.size
    and entry.holds.size == @docket.cases[entry.appeal].holds.size
    and every at, hold in entry.holds {
      hold.question == @docket.cases[entry.appeal].holds[at]
        and @docket.pending_lead(hold.question) == hold.lead
    }
}

fn Tribunal.hold(self, question: Size) -> Hold {
  lead = @docket.pending_lead(question) else panic("a question that holds an appeal has a lead")
  Hold { question, lead }
}

// Returns what an appeal is waiting for and until when, or none if it's closed.
fn Tribunal.reason_for(self, appeal: Size) -> (Reason, Int?)? {
  case = @docket.cases[appeal]
  due = @progress[appeal].due
  match case.stage {
    :unheard if case.is_paused() => (:test_cases, none)
    :unheard | :sent_back if due > @today => (:notice, due)
    :unheard => (:first_hearing_day, none)
    :sent_back => (:rehearing, none)
    :part_heard if due > @today => (:adjournment, due)
    :part_heard => {
      judge = case.judge else panic("a part-heard appeal has a judge")
      (:its_judge, @benches[judge].next_sitting(@today + 1))
    }
    :awaiting_decision => (:written_decision, due)
    :open_to_appeal => (:time_to_appeal, due)
    :under_appeal => (:further_appeal, due)
    :decided | :settled => none
  }
}
