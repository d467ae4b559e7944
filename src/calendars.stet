// Terms for when a judge sits, and when an appeal has lost its judge. Only proofs read them.

import ./docket { Sitting }
import ./scenario { Judge }

pub spec fn sits_on(judges: [Judge], judge: Int, day: Int) -> Bool {
  0 <= judge < judges.size and any listed in judges[judge].sitting_days { listed == day }
}

// Whether a judge's calendar has no sitting day on or after this one.
pub spec fn has_left(judges: [Judge], judge: Size, day: Int) -> Bool {
  judge < judges.size and every listed in judges[judge].sitting_days { listed < day }
}

// Who sat on what, and when each judge could have.
pub spec data Diary { judges: List<Judge>, sittings: List<Sitting> }

pub spec fn Diary.after(self, sitting: Sitting) -> Diary {
  Diary { ..self, sittings: @sittings + [sitting] }
}

// Whether an appeal's hearing began before a judge who has left by this day.
pub spec fn Diary.has_lost_judge(self, appeal: Size, day: Int) -> Bool {
  any sitting in @sittings {
    sitting.appeal == appeal and has_left(@judges, sitting.judge, day)
  }
}
