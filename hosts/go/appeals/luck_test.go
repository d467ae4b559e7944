package appeals

import (
	"reflect"
	"slices"
	"testing"
)

// One judge sits every day, and 300 appeals that share a question each have four different chances.
func chancy(seed uint64) Scenario {
	var judge Judge
	for day := range int32(200) {
		judge.SittingDays = append(judge.SittingDays, day)
	}
	appeal := Appeal{
		Questions: []int64{0}, HearingDays: 1, WritingDays: 10,
		SettlementChance: 0.7, SettlementChanceAfterRuling: 0.4, AdjournmentChance: 0.2, FurtherAppealChance: 0.3,
	}
	return Scenario{
		Seed:      seed,
		LastDay:   199,
		Procedure: Procedure{AdjournmentDays: 7, DaysToAppeal: 5, FurtherAppealDays: 40},
		Judges:    []Judge{judge},
		Questions: []Question{{Policy: TestCaseAndPause, GroupSize: 2, ArgumentDays: 2}},
		Appeals:   slices.Repeat([]Appeal{appeal}, 300),
	}
}

// The figures are those of "a known seed gives known figures" in tests/luck.tests, which runs this
// scenario without going through Go.
func TestLuckIsTheLibrarys(t *testing.T) {
	report := mustRun(t, chancy(0xfedc_ba98_7654_3210))
	var daysOpen int64
	for _, backlog := range report.BacklogByDay {
		daysOpen += backlog
	}
	events := map[EventKind]int{}
	for _, event := range report.Events {
		events[event.Kind]++
	}
	adjourned := 0
	for _, sitting := range report.Sittings {
		if sitting.IsAdjourned {
			adjourned++
		}
	}
	expectEqual(t, daysOpen, int64(22443))
	expectEqual(t, events[Settled], 159)
	expectEqual(t, adjourned, 36)
	expectEqual(t, events[AppealedFurther], 41)
}

func TestEachBitOfTheSeedCounts(t *testing.T) {
	first := mustRun(t, chancy(0))
	for bit := range 64 {
		if reflect.DeepEqual(mustRun(t, chancy(1<<bit)), first) {
			t.Errorf("bit %d of the seed changes nothing", bit)
		}
	}
}
