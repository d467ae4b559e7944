//go:build unix

package main

import (
	"crypto/sha256"
	"fmt"
	"io"
	"math"
	"math/rand/v2"
	"os"
	"reflect"
	"slices"
	"syscall"
	"testing"
	"time"

	"tribunal/appeals"
)

func processorTime(t *testing.T) time.Duration {
	var usage syscall.Rusage
	must(t, syscall.Getrusage(syscall.RUSAGE_SELF, &usage))
	return time.Duration(usage.Utime.Nano() + usage.Stime.Nano())
}

// timeOf repeats work that's too quick for the clock.
func timeOf(t *testing.T, work func()) float64 {
	start := processorTime(t)
	for count := 1.0; ; count++ {
		work()
		if spent := processorTime(t) - start; spent >= 30*time.Millisecond {
			return spent.Seconds() / count
		}
	}
}

// expectPace fails if some work takes more than so many times as long as its yardstick. To bear a
// busy machine, it goes by processor time, and gives the work three tries.
func expectPace(t *testing.T, most float64, work, yardstick func()) {
	t.Helper()
	best := math.Inf(1)
	for try := 0; try < 3 && best > most; try++ {
		best = min(best, timeOf(t, work)/timeOf(t, yardstick))
	}
	t.Logf("it took %.1f times as long, where the limit is %.1f", best, most)
	if best > most {
		t.Fail()
	}
}

// running returns work that runs a scenario, and keeps its report.
func running(t *testing.T, scenario appeals.Scenario, report *appeals.Report) func() {
	return func() {
		var err error
		*report, err = appeals.Run(scenario)
		must(t, err)
	}
}

func raiseAtRandom(scenario appeals.Scenario, count int) {
	rng := rand.New(rand.NewPCG(1, 0))
	for i := range scenario.Appeals {
		var raised []int64
		for len(raised) < count {
			if question := rng.Int64N(int64(len(scenario.Questions))); !slices.Contains(raised, question) {
				raised = append(raised, question)
			}
		}
		scenario.Appeals[i].Questions = raised
	}
}

func century(judgeCount int, groupSize int64) appeals.Scenario {
	scenario := invent(1, judgeCount)
	scenario.LastDay, scenario.Procedure.FurtherAppealsBind = 36500, false
	for i := range scenario.Questions {
		scenario.Questions[i].GroupSize = groupSize
	}
	return scenario
}

func expectSameAsNoTestCase(t *testing.T, scenario appeals.Scenario) {
	t.Helper()
	plain := withPolicy(scenario, appeals.NoTestCase)
	var got, want appeals.Report
	expectPace(t, 2, running(t, scenario, &got), running(t, plain, &want))
	if !reflect.DeepEqual(got, want) {
		t.Error("the report isn't the one that no test case gives")
	}
}

func TestGroupsThatNeverFormCostNoTime(t *testing.T) {
	expectSameAsNoTestCase(t, century(250, 200))

	scenario := century(250, 1000)
	raiseAtRandom(scenario, 5)
	expectSameAsNoTestCase(t, scenario)
}

// Every appeal is filed by day 2189. After that, each question is left idle in one of the ways that
// it can be, for most of a century. Those days mustn't cost more because it has a large group.
func TestIdleQuestionsCostNoTime(t *testing.T) {
	for _, policy := range []appeals.Policy{appeals.TestCase, appeals.TestCaseAndPause} {
		for _, groupSize := range []int64{0, 1, 5, math.MaxInt64} {
			for fate, change := range map[string]func(*appeals.Scenario){
				"are heard":      func(*appeals.Scenario) {},
				"have no judge":  func(s *appeals.Scenario) { s.Judges = nil; *s = withSettlementChance(*s, 0) },
				"settle at once": func(s *appeals.Scenario) { *s = withSettlementChance(*s, 1) },
				"settle one day": func(s *appeals.Scenario) { s.Judges = nil },
			} {
				t.Run(fmt.Sprintf("%s, groups of %d that %s", policy, groupSize, fate), func(t *testing.T) {
					scenario := century(10, groupSize)
					raiseAtRandom(scenario, 3)
					change(&scenario)
					var report appeals.Report
					expectPace(t, 10, running(t, withPolicy(scenario, policy), &report),
						running(t, withPolicy(scenario, appeals.NoTestCase), &report))
				})
			}
		}
	}
}

// tangle files every appeal before day 0, each with so many of the questions. Each question
// shortlists up to so many of its appeals, drawn at random.
func tangle(judgeCount, questionCount, raised, listed int) appeals.Scenario {
	scenario := invent(1, judgeCount)
	scenario.Questions = slices.Repeat(scenario.Questions[:1], questionCount)
	raiseAtRandom(scenario, raised)
	scenario = withSettlementChance(scenario, 0.6)
	groups := make([][]int64, questionCount)
	for number, appeal := range scenario.Appeals {
		scenario.Appeals[number].Filed = -1
		for _, question := range appeal.Questions {
			groups[question] = append(groups[question], int64(number))
		}
	}
	rng := rand.New(rand.NewPCG(2, 0))
	for question, group := range groups {
		rng.Shuffle(len(group), func(i, j int) { group[i], group[j] = group[j], group[i] })
		scenario.Questions[question].Shortlist = group[:min(listed, len(group))]
	}
	return scenario
}

// expectShortlistsKeepPace times the whole of the run command, and returns the report that it saves.
func expectShortlistsKeepPace(t *testing.T, scenario appeals.Scenario) string {
	t.Helper()
	plain := scenario
	plain.Questions = slices.Clone(plain.Questions)
	for i := range plain.Questions {
		plain.Questions[i].Shortlist = nil
	}
	runOf := func(scenario appeals.Scenario, report string) func() {
		path := savedScenario(t, scenario)
		return func() {
			must(t, os.RemoveAll(report))
			must(t, command(io.Discard, []string{"run", path, report}))
		}
	}
	report := newPath(t, "report.json")
	expectPace(t, 3, runOf(scenario, report), runOf(plain, report+".plain"))
	return contents(t, report)
}

func TestShortlistsKeepPaceInALargeTangle(t *testing.T) {
	report := expectShortlistsKeepPace(t, tangle(250, 10_000, 8, 3))

	// This is the report that a plain search of all that each appeal waits on gave.
	const want = "cbd12a44369503fbc764c6fc7929a366233e314b40dc6cb5d518d2548c943ea4"
	if got := fmt.Sprintf("%x", sha256.Sum256([]byte(report))); got != want {
		t.Errorf("the report's digest is %s", got)
	}
}

// chain has questions whose test cases wait one behind another, from the first to the last or back.
// The two at its ends also share appeals that keep settling, and that the first of them shortlists.
func chain(length int64, step int64) appeals.Scenario {
	scenario := invent(1, 2)
	question := scenario.Questions[0]
	question.GroupSize = 1
	scenario.Questions, scenario.Appeals = nil, nil
	file := func(day int32, settlementChance float64, questions ...int64) int64 {
		scenario.Appeals = append(scenario.Appeals, appeals.Appeal{
			Filed: day, Questions: questions, HearingDays: 1, WritingDays: 1, SettlementChance: settlementChance,
		})
		return int64(len(scenario.Appeals) - 1)
	}
	for number := range length {
		question.Shortlist = []int64{file(0, 0, number, min(max(number+step, 0), length-1))}
		scenario.Questions = append(scenario.Questions, question)
	}
	scenario.LastDay, scenario.Procedure.NoticeDays = 200, 1000
	scenario.Appeals[0].SettlementChance = 0.999
	for range 100 {
		scenario.Questions[0].Shortlist = append(scenario.Questions[0].Shortlist, file(1, 0.999, 0, length-1))
	}
	return scenario
}

func TestShortlistsKeepPaceInTanglesOfEachShape(t *testing.T) {
	for shape, scenario := range map[string]appeals.Scenario{
		"few questions":          tangle(25, 10, 3, 3),
		"many questions":         tangle(25, 20_000, 8, 3),
		"many questions to each": tangle(25, 2_000, 20, 3),
		"whole groups listed":    tangle(25, 1_000, 8, math.MaxInt),
		"a chain behind":         chain(20_000, -1),
		"a chain ahead":          chain(20_000, 1),
	} {
		t.Run(shape, func(t *testing.T) { expectShortlistsKeepPace(t, scenario) })
	}
}
