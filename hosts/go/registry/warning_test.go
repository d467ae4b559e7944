package main

import (
	"path/filepath"
	"strings"
	"testing"

	"tribunal/appeals"
)

// expectWarning also checks that run and compare succeed, and print just their tables.
func expectWarning(t *testing.T, scenario appeals.Scenario, want string) {
	t.Helper()
	path := filepath.Join(t.TempDir(), "s.json")
	must(t, save(path, scenario))
	report, err := appeals.Run(scenario)
	must(t, err)
	var summary, table strings.Builder
	must(t, summarize(&summary, report))
	must(t, compare(&table, scenario))

	for printed, args := range map[string][]string{
		summary.String(): {"run", path, filepath.Join(t.TempDir(), "r.json")},
		table.String():   {"compare", path},
	} {
		var out strings.Builder
		got, err := launch(&out, args...)
		must(t, err)
		if got != want || out.String() != printed {
			t.Errorf("%s warned %q, want %q, and printed\n%s", args[0], got, want, out.String())
		}
	}
}

func TestWarningWhenARunOutlastsItsJudges(t *testing.T) {
	scenario := invent(1, 10)
	expectWarning(t, scenario, "")
	scenario.LastDay = 2248
	expectWarning(t, scenario, "")
	scenario.LastDay = 2249
	expectWarning(t, scenario, "warning: no judge sits after day 2248, but the run goes on to day 2249\n")
	scenario.Judges = nil
	expectWarning(t, scenario, "warning: no judge ever sits\n")
	scenario.Judges = []appeals.Judge{{SittingDays: []int32{-1}}}
	expectWarning(t, scenario, "warning: no judge ever sits\n")
}

func TestRefusedScenarioGetsNoWarning(t *testing.T) {
	scenario := invent(1, 10)
	scenario.LastDay = 36501
	path := filepath.Join(t.TempDir(), "s.json")
	must(t, save(path, scenario))
	for _, args := range [][]string{{"run", path, path + ".report"}, {"compare", path}} {
		var out strings.Builder
		got, err := launch(&out, args...)
		if err == nil || got != "last_day must be at most 36500\n" || out.Len() > 0 {
			t.Errorf("%s gave %v: %s", args[0], err, got)
		}
	}
}
