// Checks the library's rules on tribunals of 110,000 appeals.

package main

import (
	"math/rand/v2"
	"slices"
	"testing"

	"tribunal/appeals"
)

func TestRulesHoldInALargeTribunal(t *testing.T) {
	scenario := invent(1, 250) // 110,000 appeals
	report, err := appeals.Run(scenario)
	must(t, err)

	sentBackOn := map[int64]int64{}
	isDecided := map[int64]bool{}
	for _, event := range report.Events {
		switch event.Kind {
		case appeals.SentBack:
			sentBackOn[event.Appeal] = event.Day
		case appeals.QuestionDecided:
			if isDecided[*event.Question] {
				t.Fatalf("question %d was decided twice", *event.Question)
			}
			isDecided[*event.Question] = true
		}
	}
	if len(sentBackOn) < 1000 {
		t.Errorf("only %d appeals were sent back", len(sentBackOn))
	}

	isBooked := map[[2]int64]bool{}
	latest := map[int64]appeals.Sitting{}
	for _, sitting := range report.Sittings {
		slot := [2]int64{sitting.Day, sitting.Judge}
		if isBooked[slot] || !slices.Contains(scenario.Judges[sitting.Judge].SittingDays, int32(sitting.Day)) {
			t.Fatalf("the judge wasn't free for %+v", sitting)
		}
		if before, hasBegun := latest[sitting.Appeal]; hasBegun {
			day, isSentBack := sentBackOn[sitting.Appeal]
			beginsRehearing := isSentBack && before.Day < day && day <= sitting.Day
			if (before.Judge != sitting.Judge) != beginsRehearing {
				t.Fatalf("%+v has the wrong judge, after %+v", sitting, before)
			}
		}
		isBooked[slot], latest[sitting.Appeal] = true, sitting
	}

	closed := 0
	for _, event := range report.Events {
		if event.Kind == appeals.Settled || event.Kind == appeals.DecisionFinal {
			closed++
		}
	}
	if closed+len(report.Waiting) != len(scenario.Appeals) {
		t.Errorf("%d closed and %d waiting, of %d", closed, len(report.Waiting), len(scenario.Appeals))
	}
}

// With no judge, 110,000 appeals settle while paused behind several of 1,000 questions. Each
// question shortlists all of its appeals in a random order, so most picks are held by others.
func TestNoCircleInALargeTangle(t *testing.T) {
	rng := rand.New(rand.NewPCG(1, 0))
	scenario := appeals.Scenario{LastDay: 700, Procedure: appeals.Procedure{AdjournmentDays: 1}}
	for range 1000 {
		scenario.Questions = append(scenario.Questions, appeals.Question{Policy: appeals.TestCaseAndPause, GroupSize: 1})
	}
	for number := range int64(110_000) {
		appeal := appeals.Appeal{Questions: []int64{number}, HearingDays: 1, WritingDays: 1, SettlementChance: 0.7}
		if number >= 1000 {
			appeal.Filed, appeal.Questions = 1, []int64{rng.Int64N(1000), rng.Int64N(1000), rng.Int64N(1000)}
		}
		scenario.Appeals = append(scenario.Appeals, appeal)
	}
	for _, number := range rng.Perm(len(scenario.Appeals)) {
		for _, question := range scenario.Appeals[number].Questions {
			scenario.Questions[question].Shortlist = append(scenario.Questions[question].Shortlist, int64(number))
		}
	}
	report, err := appeals.Run(scenario)
	must(t, err)

	// Peels off the appeals whose test cases are already peeled off. A circle would be left over.
	canFinish, rounds := map[int64]bool{}, 0
	for left := report.Waiting; len(left) > 0; rounds++ {
		before := len(left)
		left = slices.DeleteFunc(left, func(w appeals.Waiting) bool {
			canFinish[w.Appeal] = !slices.ContainsFunc(w.Holds, func(h appeals.Hold) bool { return !canFinish[h.Lead] })
			return canFinish[w.Appeal]
		})
		if len(left) == before {
			t.Fatalf("%d appeals wait in a circle, or behind one", before)
		}
	}
	if rounds < 5 {
		t.Errorf("the waits were undone in %d rounds, so they were hardly tangled", rounds)
	}
}
