package main

import (
	"cmp"
	"math/rand/v2"
	"slices"

	"tribunal/appeals"
)

const (
	years           = 6
	appealsPerJudge = 440 // Over the whole run, which is more than a judge can hear.
)

// invent makes up a busy tribunal, which starts with a year's backlog. Day 0 is a Monday.
func invent(seed uint64, judgeCount int) appeals.Scenario {
	rng := rand.New(rand.NewPCG(seed, 0))
	scenario := appeals.Scenario{
		Seed:    seed,
		LastDay: years*365 - 1,
		Procedure: appeals.Procedure{
			NoticeDays: 42, AdjournmentDays: 28, DaysToAppeal: 56, FurtherAppealDays: 450,
			FurtherAppealsBind: true,
		},
	}
	for range judgeCount {
		scenario.Judges = append(scenario.Judges, inventJudge(rng, scenario.LastDay))
	}

	// Each question arises on some day, and draws appeals for the next two years.
	arisesOn := make([]int32, 4*judgeCount)
	longestPause := int32(3 * 365)
	for i := range arisesOn {
		arisesOn[i] = rng.Int32N((years+1)*365) - 2*365
		scenario.Questions = append(scenario.Questions, appeals.Question{
			Policy: appeals.TestCaseAndPause, GroupSize: 5, ArgumentDays: 1 + rng.Int32N(2),
			LongestPause: &longestPause,
		})
	}

	for range appealsPerJudge * judgeCount {
		appeal := inventAppeal(rng, arisesOn)
		if judgeCount == 1 {
			appeal.SendBackChance = 0 // A rehearing needs another judge.
		}
		scenario.Appeals = append(scenario.Appeals, appeal)
	}
	slices.SortStableFunc(scenario.Appeals, func(a, b appeals.Appeal) int {
		return cmp.Compare(a.Filed, b.Filed)
	})
	return scenario
}

// A judge sits on a little under half of all weekdays. The calendar runs a little past the last day, so
// that the report can say when each part-heard appeal will go on.
func inventJudge(rng *rand.Rand, lastDay int32) appeals.Judge {
	var judge appeals.Judge
	for day := range lastDay + 60 {
		if day%7 < 5 && rng.Float64() < 0.45 {
			judge.SittingDays = append(judge.SittingDays, day)
		}
	}
	return judge
}

func inventAppeal(rng *rand.Rand, arisesOn []int32) appeals.Appeal {
	appeal := appeals.Appeal{
		Filed:                       rng.Int32N((years+1)*365) - 365,
		HearingDays:                 1 + rng.Int32N(2),
		WritingDays:                 30 + rng.Int32N(90),
		SettlementChance:            0.05 + 0.2*rng.Float64(),
		SettlementChanceAfterRuling: 0.6,
		AdjournmentChance:           0.1,
		FurtherAppealChance:         0.1,
		SendBackChance:              0.25,
	}
	for range 2 {
		question := rng.IntN(len(arisesOn))
		since := appeal.Filed - arisesOn[question]
		if 0 <= since && since < 2*365 && !slices.Contains(appeal.Questions, int64(question)) {
			appeal.Questions = append(appeal.Questions, int64(question))
			appeal.FurtherAppealChance = 0.3 // A point of law is likelier to go further.
		}
	}
	return appeal
}
