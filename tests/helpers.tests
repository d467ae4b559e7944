// Small scenarios, which each test adjusts.

import /src/report { Report }
import /src/scenario { Appeal, Day, Days, Judge, PositiveDays, Procedure, Scenario }

pub fn appeal(filed: Day = 0, hearing_days: PositiveDays = 1) -> Appeal {
  Appeal { filed, hearing_days }
}

pub fn daily_judge() -> Judge { Judge { sitting_days: List.filled_by(200, day => i32(day)) } }

// One judge sits every day, and no notice is needed.
pub fn small(take appeals: List<Appeal>, last_day: Days = 100) -> Scenario {
  Scenario { last_day, procedure: Procedure { notice_days: 0 }, judges: [daily_judge()], appeals }
}

// Returns each sitting as (day, judge, appeal).
pub fn diary(report: Report) -> List<(Int, Int, Int)> {
  report.sittings.map(sitting => (sitting.day, Int(sitting.judge), Int(sitting.appeal)))
}
