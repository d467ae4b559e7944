package appeals_test

import (
	"fmt"
	"log"

	"tribunal/appeals"
)

func ExampleRun() {
	appeal := appeals.Appeal{Filed: -100, Questions: []int64{0}, HearingDays: 1, WritingDays: 60}
	report, err := appeals.Run(appeals.Scenario{
		LastDay:   30,
		Procedure: appeals.Procedure{NoticeDays: 42, AdjournmentDays: 28, DaysToAppeal: 56},
		Judges:    []appeals.Judge{{SittingDays: []int32{0, 1, 7, 8}}},
		Questions: []appeals.Question{{Policy: appeals.TestCaseAndPause, GroupSize: 2, ArgumentDays: 2}},
		Appeals:   []appeals.Appeal{appeal, appeal},
	})
	if err != nil {
		log.Fatal(err)
	}
	for _, w := range report.Waiting {
		fmt.Printf("appeal %d, %d days old: %s %+v\n", w.Appeal, w.Age, w.Reason, w.Holds)
	}
	// Output:
	// appeal 0, 130 days old: written decision []
	// appeal 1, 130 days old: test cases [{Question:0 Lead:0}]
}
