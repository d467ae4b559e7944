package main

import (
	"testing"

	"tribunal/appeals"
)

func TestOneJudgeSendsNothingBack(t *testing.T) {
	for judgeCount, want := range map[int]float64{1: 0, 2: 0.25, 10: 0.25} {
		for number, appeal := range invent(1, judgeCount).Appeals {
			if appeal.SendBackChance != want {
				t.Fatalf("with %d judges, appeal %d has a chance of %v", judgeCount, number, appeal.SendBackChance)
			}
		}
	}

	rows := compared(t, invent(1, 1))
	for policy, want := range map[appeals.Policy]string{
		appeals.NoTestCase: "971 692", appeals.TestCase: "682 621", appeals.TestCaseAndPause: "686 507",
	} {
		if got := rows[string(policy)]["oldest"] + " " + rows[string(policy)]["sittings"]; got != want {
			t.Errorf("%s gave %s, want %s", policy, got, want)
		}
	}
}

func TestInventedTribunalsHaveNoShortlists(t *testing.T) {
	for number, question := range invent(7, 2).Questions {
		if len(question.Shortlist) > 0 {
			t.Errorf("question %d has %v", number, question.Shortlist)
		}
	}
}

// With its judges sitting on and no appeal settling, an invented tribunal must finish every case.
func TestInventedTribunalCanFinishEveryAppeal(t *testing.T) {
	for judgeCount := 1; judgeCount <= 4; judgeCount++ {
		for seed := range uint64(10) {
			scenario := invent(seed, judgeCount)
			for i := range scenario.Judges {
				for day := scenario.LastDay; day <= 10_000; day++ {
					scenario.Judges[i].SittingDays = append(scenario.Judges[i].SittingDays, day)
				}
			}
			scenario.LastDay = 10_000
			scenario = withSettlementChance(scenario, 0)
			report, err := appeals.Run(scenario)
			must(t, err)
			if len(report.Waiting) > 0 {
				t.Errorf("invent %d %d leaves an appeal waiting for %s", judgeCount, seed, report.Waiting[0].Reason)
			}
		}
	}
}
