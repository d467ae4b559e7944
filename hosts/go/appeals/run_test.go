package appeals

import (
	"math"
	"reflect"
	"slices"
	"strings"
	"sync"
	"testing"
)

func pointer[T any](value T) *T { return &value }

// Appeal 0 leads, and is appealed further. Its group is released on day 20, when the only judge has
// stopped starting appeals, and settles on the ruling. Appeal 2 is adjourned at each sitting, and
// appeal 3 settles at once. No two time limits are equal, so a field that's swapped would show.
func sample(lastDay int32) Scenario {
	return Scenario{
		LastDay:   lastDay,
		Procedure: Procedure{NoticeDays: 4, AdjournmentDays: 6, DaysToAppeal: 5, FurtherAppealDays: 30},
		Judges:    []Judge{{}, {SittingDays: []int32{0, 1, 3, 5, 12, 28}, LastStart: pointer[int32](9)}},
		Questions: []Question{
			{Policy: NoTestCase},
			{Policy: TestCaseAndPause, GroupSize: 2, ArgumentDays: 1, LongestPause: pointer[int32](20)},
		},
		Appeals: []Appeal{
			{Filed: -40, Questions: []int64{1}, HearingDays: 2, WritingDays: 10, FurtherAppealChance: 1},
			{Filed: -30, Questions: []int64{1}, HearingDays: 1, WritingDays: 1, SettlementChanceAfterRuling: 1},
			{Filed: -2, Questions: []int64{0}, HearingDays: 1, WritingDays: 1, AdjournmentChance: 1},
			{Filed: 2, HearingDays: 1, WritingDays: 1, SettlementChance: 1},
		},
	}
}

func mustRun(t *testing.T, scenario Scenario) Report {
	t.Helper()
	report, err := Run(scenario)
	if err != nil {
		t.Fatal(err)
	}
	return report
}

func expectEqual(t *testing.T, got, want any) {
	t.Helper()
	if !reflect.DeepEqual(got, want) {
		t.Errorf("got %+v, want %+v", got, want)
	}
}

func TestBacklog(t *testing.T) {
	report := mustRun(t, sample(5))
	judge := pointer[int64](1)
	expectEqual(t, report.Waiting, []Waiting{
		{Appeal: 0, Age: 45, Reason: WrittenDecision, Until: pointer[int64](13), Judge: judge, Holds: []Hold{}},
		{Appeal: 1, Age: 35, Reason: TestCases, Holds: []Hold{{Question: 1, Lead: 0}}},
		{Appeal: 2, Age: 7, Reason: Adjournment, Until: pointer[int64](11), Judge: judge, Holds: []Hold{}},
	})
	expectEqual(t, report.Age, &Age{Median: 35, Mean: 29, Oldest: 45})
	expectEqual(t, report.BacklogByDay, []int64{3, 3, 3, 3, 3, 3})
}

func TestOtherReasons(t *testing.T) {
	for day, want := range map[int32][]Reason{
		0:  {ItsJudge, TestCases, Notice},
		13: {TimeToAppeal, TestCases, Adjournment},
		24: {FurtherAppeal, FirstHearingDay, ItsJudge},
	} {
		var got []Reason
		for _, waiting := range mustRun(t, sample(day)).Waiting {
			got = append(got, waiting.Reason)
		}
		expectEqual(t, got, want)
	}
}

func TestHistory(t *testing.T) {
	report := mustRun(t, sample(60))
	question := pointer[int64](1)
	expectEqual(t, report.Sittings, []Sitting{
		{0, 1, 0, false}, {1, 1, 0, false}, {3, 1, 0, false}, {5, 1, 2, true}, {12, 1, 2, true}, {28, 1, 2, true},
	})
	expectEqual(t, report.Events, []Event{
		{0, ChosenAsLead, 0, question},
		{0, Paused, 1, question},
		{2, Settled, 3, nil},
		{13, DecisionWritten, 0, nil},
		{18, AppealedFurther, 0, nil},
		{20, QuestionReleased, 0, question},
		{20, Resumed, 1, nil},
		{48, DecisionFinal, 0, nil},
		{48, QuestionDecided, 0, question},
		{48, Settled, 1, nil},
	})
}

func TestFurtherAppealsBindOnlyIfSet(t *testing.T) {
	scenario := sample(60)
	scenario.Questions[1].Policy = NoTestCase
	ruling := func() []Event {
		return slices.DeleteFunc(mustRun(t, scenario).Events, func(e Event) bool { return e.Kind != QuestionDecided })
	}
	expectEqual(t, ruling(), []Event{})
	scenario.Procedure.FurtherAppealsBind = true
	expectEqual(t, ruling(), []Event{{48, QuestionDecided, 0, pointer[int64](1)}})
}

func TestSentBack(t *testing.T) {
	scenario := sample(60)
	scenario.Appeals[0].SendBackChance = 1
	report := mustRun(t, scenario)
	expectEqual(t, report.Events[7:9], []Event{{48, SentBack, 0, nil}, {48, QuestionDecided, 0, pointer[int64](1)}})
	expectEqual(t, report.Waiting[0], Waiting{Appeal: 0, Age: 100, Reason: Rehearing, Holds: []Hold{}})
}

func TestShortlist(t *testing.T) {
	scenario := sample(5)
	scenario.Questions[0].Shortlist = []int64{2}
	scenario.Questions[1].Shortlist = []int64{1, 0}
	question := pointer[int64](1)
	expectEqual(t, mustRun(t, scenario).Events[:2], []Event{{0, ChosenAsLead, 1, question}, {0, Paused, 0, question}})
}

func TestLeavingJudgeStartsNothing(t *testing.T) {
	scenario := sample(5)
	scenario.Judges[1].LastStart = pointer[int32](4)
	expectEqual(t, mustRun(t, scenario).Sittings, []Sitting{{0, 1, 0, false}, {1, 1, 0, false}, {3, 1, 0, false}})
}

func TestLaterLeadAndFractionalAges(t *testing.T) {
	scenario := sample(5)
	scenario.Judges = nil
	scenario.Appeals = append(make([]Appeal, 5), scenario.Appeals...)
	for i := range 5 {
		scenario.Appeals[i] = Appeal{Filed: -41, HearingDays: 1, WritingDays: 1}
	}
	scenario.Appeals[4].Filed = -40
	report := mustRun(t, scenario)
	expectEqual(t, report.Waiting[6].Holds, []Hold{{Question: 1, Lead: 5}})
	expectEqual(t, report.Events[0], Event{0, ChosenAsLead, 5, pointer[int64](1)})
	expectEqual(t, report.Age, &Age{Median: 45.5, Mean: 39.5, Oldest: 46})
}

func TestEmptyTribunal(t *testing.T) {
	report := mustRun(t, Scenario{Procedure: Procedure{AdjournmentDays: 1}})
	expectEqual(t, report, Report{[]Waiting{}, nil, []int64{0}, []Sitting{}, []Event{}})
}

func TestRefusals(t *testing.T) {
	for want, spoil := range map[string]func(*Scenario){
		"appeals[2].filed":             func(s *Scenario) { s.Appeals[2].Filed = -31 },
		"appeals[1].questions":         func(s *Scenario) { s.Appeals[1].Questions[0] = 2 },
		"questions[0].policy":          func(s *Scenario) { s.Questions[0].Policy = "" },
		"appeals[2].questions":         func(s *Scenario) { s.Appeals[2].Questions[0] = -1 },
		"appeals[3].hearing_days":      func(s *Scenario) { s.Appeals[3].HearingDays = 0 },
		"appeals[0].settlement_chance": func(s *Scenario) { s.Appeals[0].SettlementChance = math.NaN() },
		"last_day":                     func(s *Scenario) { s.LastDay = -1 },
	} {
		scenario := sample(5)
		spoil(&scenario)
		if _, err := Run(scenario); err == nil || !strings.Contains(err.Error(), want) {
			t.Errorf("got %v, want an error with %q", err, want)
		}
	}
}

func TestLimitsOfSendBackChance(t *testing.T) {
	for _, chance := range []float64{1.5, -0.1, math.NaN()} {
		scenario := sample(5)
		scenario.Appeals[2].SendBackChance = chance
		if _, err := Run(scenario); err == nil || err.Error() != "appeals[2].send_back_chance must be from 0 to 1" {
			t.Errorf("%v gave %v", chance, err)
		}
	}
}

func TestShortlistIsOfAppealsThatRaiseTheQuestion(t *testing.T) {
	want := "questions[1].shortlist must be among the appeals that raise the question"
	for _, appeal := range []int64{2, 4, -1, 1 << 32} {
		scenario := sample(5)
		scenario.Questions[1].Shortlist = []int64{1, appeal}
		if _, err := Run(scenario); err == nil || err.Error() != want {
			t.Errorf("appeal %d gave %v", appeal, err)
		}
	}
}

func TestLimitsOfLastDay(t *testing.T) {
	expectEqual(t, len(mustRun(t, sample(36500)).BacklogByDay), 36501)
	for day, want := range map[int32]string{
		-1:            "last_day must be at least 0",
		36501:         "last_day must be at most 36500",
		math.MaxInt32: "last_day must be at most 36500",
	} {
		if _, err := Run(sample(day)); err == nil || err.Error() != want {
			t.Errorf("day %d gave %v, want %q", day, err, want)
		}
	}
}

func TestRunsAtTheSameTime(t *testing.T) {
	scenario := sample(60)
	want := mustRun(t, scenario)
	var group sync.WaitGroup
	for range 8 {
		group.Add(1)
		go func() {
			defer group.Done()
			for range 200 {
				if _, err := Run(sample(-1)); err == nil {
					t.Error("a negative last day was accepted")
				}
				got, err := Run(scenario)
				expectEqual(t, err, nil)
				expectEqual(t, got, want)
			}
		}()
	}
	group.Wait()
}
