//go:build unix

package main

import (
	"encoding/json"
	"fmt"
	"math/rand/v2"
	"slices"
	"strings"
	"testing"

	"tribunal/appeals"
)

// expectWarning also checks that run and compare succeed, and print just their tables.
func expectWarning(t *testing.T, scenario appeals.Scenario, want string) {
	t.Helper()
	path := savedScenario(t, scenario)
	report, err := appeals.Run(scenario)
	must(t, err)
	var summary, table strings.Builder
	must(t, summarize(&summary, report))
	must(t, compare(&table, scenario))

	for printed, args := range map[string][]string{
		summary.String(): {"run", path, newPath(t, "report.json")},
		table.String():   {"compare", path},
	} {
		var out strings.Builder
		got, err := launch(&out, args...)
		must(t, err)
		if got != want || out.String() != printed {
			t.Errorf("%s warned %q, want %q, and printed\n%s", args[0], got, want, out.String())
		}
	}
}

func TestWarningWhenARunOutlastsItsJudges(t *testing.T) {
	scenario := invent(1, 10)
	expectWarning(t, scenario, "")
	scenario.LastDay = 2248
	expectWarning(t, scenario, "")
	scenario.LastDay = 2249
	expectWarning(t, scenario, "warning: no judge sits after day 2248, but the run goes on to day 2249\n")
	scenario.Judges = nil
	expectWarning(t, scenario, "warning: no judge ever sits\n")
	scenario.Judges = []appeals.Judge{{SittingDays: []int32{-1}}}
	expectWarning(t, scenario, "warning: no judge ever sits\n")
}

// Draws untidy calendars. With an appeal that's never finished for each judge, a longer run shows
// the last day on which anyone sits.
func TestWarningNamesTheLastDayThatAnyoneSits(t *testing.T) {
	rng := rand.New(rand.NewPCG(1, 0))
	for range 100 {
		scenario := appeals.Scenario{LastDay: 9, Procedure: appeals.Procedure{AdjournmentDays: 1}}
		for range rng.IntN(4) {
			var judge appeals.Judge
			for range rng.IntN(4) {
				judge.SittingDays = append(judge.SittingDays, rng.Int32N(8)-3)
			}
			scenario.Judges = append(scenario.Judges, judge)
			scenario.Appeals = append(scenario.Appeals, appeals.Appeal{HearingDays: 99, WritingDays: 1})
		}
		longer, err := appeals.Run(scenario)
		must(t, err)

		scenario.LastDay = rng.Int32N(6)
		want := "warning: no judge ever sits\n"
		for _, sitting := range longer.Sittings {
			want = fmt.Sprintf("warning: no judge sits after day %d, but the run goes on to day %d\n",
				sitting.Day, scenario.LastDay)
			if sitting.Day >= int64(scenario.LastDay) {
				want = ""
			}
		}
		expectWarning(t, scenario, want)
	}
}

func TestRefusedScenarioGetsNoWarning(t *testing.T) {
	scenario := invent(1, 10)
	scenario.LastDay = 36501
	path := savedScenario(t, scenario)
	for printed, args := range map[string][]string{
		"": {"run", path, path + ".report"},
		"Means of 20 runs to day 36501, with ages in days:\n": {"compare", path},
	} {
		var out strings.Builder
		got, err := launch(&out, args...)
		if err == nil || got != "last_day must be at most 36500\n" || out.String() != printed {
			t.Errorf("%s gave %v: %s", args[0], err, got)
		}
	}
}

func TestRefusedSaveStillGetsTheWarning(t *testing.T) {
	scenario := invent(1, 10)
	scenario.LastDay = 2249
	path, notes := savedScenario(t, scenario), fileHolding(t, "Ask about the pauses.\n")

	var out strings.Builder
	got, err := launch(&out, "run", path, notes)
	want := "warning: no judge sits after day 2248, but the run goes on to day 2249\n" +
		notes + " isn't a report, so the report needs another name\n"
	if err == nil || got != want || out.Len() > 0 {
		t.Errorf("got %v: %s, and printed %q", err, got, out.String())
	}
	if contents(t, notes) != "Ask about the pauses.\n" {
		t.Error("the notes were lost")
	}
}

func TestLastStartGetsNoWarning(t *testing.T) {
	scenario, day := invent(1, 10), int32(0)
	for i := range scenario.Judges {
		scenario.Judges[i].LastStart = &day
	}
	expectWarning(t, scenario, "")
}

func TestBarestScenarioRunsWithAWarning(t *testing.T) {
	path := fileHolding(t, `{"Procedure": {"AdjournmentDays": 1}, "Judges": null}`)
	reportPath := newPath(t, "report.json")
	var out strings.Builder
	got, err := launch(&out, "run", path, reportPath)
	must(t, err)
	if got != "warning: no judge ever sits\n" || out.String() != "No appeals are open.\n" {
		t.Errorf("it warned %q, and printed %q", got, out.String())
	}

	var report appeals.Report
	must(t, json.Unmarshal([]byte(contents(t, reportPath)), &report))
	if !slices.Equal(report.BacklogByDay, []int64{0}) || report.Age != nil {
		t.Errorf("got %+v", report)
	}
}
