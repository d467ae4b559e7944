//go:build unix

package main

import (
	"math"
	"math/rand/v2"
	"reflect"
	"slices"
	"syscall"
	"testing"
	"time"

	"tribunal/appeals"
)

func processorTime(t *testing.T) time.Duration {
	var usage syscall.Rusage
	must(t, syscall.Getrusage(syscall.RUSAGE_SELF, &usage))
	return time.Duration(usage.Utime.Nano() + usage.Stime.Nano())
}

// expectPace fails if some work takes more than so many times as long as its yardstick. To bear a
// busy machine, it goes by processor time, and gives the work three tries.
func expectPace(t *testing.T, most float64, work, yardstick func()) {
	t.Helper()
	best := math.Inf(1)
	for try := 0; try < 3 && best > most; try++ {
		start := processorTime(t)
		yardstick()
		middle := processorTime(t)
		work()
		best = min(best, float64(processorTime(t)-middle)/float64(middle-start))
	}
	t.Logf("it took %.1f times as long, where the limit is %.1f", best, most)
	if best > most {
		t.Fail()
	}
}

// running returns work that runs a scenario, and keeps its report.
func running(t *testing.T, scenario appeals.Scenario, report *appeals.Report) func() {
	return func() {
		var err error
		*report, err = appeals.Run(scenario)
		must(t, err)
	}
}

func raiseAtRandom(scenario appeals.Scenario, count int) {
	rng := rand.New(rand.NewPCG(1, 0))
	for i := range scenario.Appeals {
		var raised []int64
		for len(raised) < count {
			if question := rng.Int64N(int64(len(scenario.Questions))); !slices.Contains(raised, question) {
				raised = append(raised, question)
			}
		}
		scenario.Appeals[i].Questions = raised
	}
}

func century(judgeCount int, groupSize int64) appeals.Scenario {
	scenario := invent(1, judgeCount)
	scenario.LastDay, scenario.Procedure.FurtherAppealsBind = 36500, false
	for i := range scenario.Questions {
		scenario.Questions[i].GroupSize = groupSize
	}
	return scenario
}

func expectSameAsNoTestCase(t *testing.T, scenario appeals.Scenario) {
	t.Helper()
	plain := scenario
	plain.Questions = slices.Clone(plain.Questions)
	for i := range plain.Questions {
		plain.Questions[i].Policy = appeals.NoTestCase
	}
	var got, want appeals.Report
	expectPace(t, 2, running(t, scenario, &got), running(t, plain, &want))
	if !reflect.DeepEqual(got, want) {
		t.Error("the report isn't the one that no test case gives")
	}
}

func TestGroupsThatNeverFormCostNoTime(t *testing.T) {
	expectSameAsNoTestCase(t, century(250, 200))

	scenario := century(250, 1000)
	raiseAtRandom(scenario, 5)
	expectSameAsNoTestCase(t, scenario)
}
