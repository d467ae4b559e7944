package main

import (
	"testing"

	"tribunal/appeals"
)

func TestOneJudgeSendsNothingBack(t *testing.T) {
	for judgeCount, want := range map[int]float64{1: 0, 2: 0.25, 10: 0.25} {
		for number, appeal := range invent(1, judgeCount).Appeals {
			if appeal.SendBackChance != want {
				t.Fatalf("with %d judges, appeal %d has a chance of %v", judgeCount, number, appeal.SendBackChance)
			}
		}
	}

	rows := compared(t, invent(1, 1))
	for policy, want := range map[appeals.Policy]string{
		appeals.NoTestCase: "971 692", appeals.TestCase: "682 621", appeals.TestCaseAndPause: "686 507",
	} {
		if got := rows[string(policy)]["oldest"] + " " + rows[string(policy)]["sittings"]; got != want {
			t.Errorf("%s gave %s, want %s", policy, got, want)
		}
	}
}
