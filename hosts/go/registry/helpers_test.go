// What the command's tests share. Those that start it as a program also use launch_test.go.

package main

import (
	"os"
	"path/filepath"
	"slices"
	"strings"
	"testing"

	"tribunal/appeals"
)

func must(t *testing.T, err error) {
	t.Helper()
	if err != nil {
		t.Fatal(err)
	}
}

// Three appeals share a question that takes two days to argue. A decision is final the day after
// its hearing, and the one judge sits every day.
func threeAppeals() appeals.Scenario {
	appeal := appeals.Appeal{Questions: []int64{0}, HearingDays: 1, WritingDays: 1}
	return appeals.Scenario{
		LastDay:   4,
		Procedure: appeals.Procedure{AdjournmentDays: 1},
		Judges:    []appeals.Judge{{SittingDays: []int32{0, 1, 2, 3, 4}}},
		Questions: []appeals.Question{{Policy: appeals.NoTestCase, GroupSize: 2, ArgumentDays: 2}},
		Appeals:   []appeals.Appeal{appeal, appeal, appeal},
	}
}

// withPolicy returns a copy of the scenario, in which every question has this policy.
func withPolicy(scenario appeals.Scenario, policy appeals.Policy) appeals.Scenario {
	scenario.Questions = slices.Clone(scenario.Questions)
	for i := range scenario.Questions {
		scenario.Questions[i].Policy = policy
	}
	return scenario
}

// withSettlementChance returns a copy of the scenario, in which every appeal has this yearly chance.
func withSettlementChance(scenario appeals.Scenario, chance float64) appeals.Scenario {
	scenario.Appeals = slices.Clone(scenario.Appeals)
	for i := range scenario.Appeals {
		scenario.Appeals[i].SettlementChance = chance
	}
	return scenario
}

// newPath returns a path with this name, in a new and empty folder.
func newPath(t *testing.T, name string) string {
	return filepath.Join(t.TempDir(), name)
}

// fileHolding returns the path of a new file that holds this text.
func fileHolding(t *testing.T, text string) string {
	t.Helper()
	path := newPath(t, "file")
	setContents(t, path, text)
	return path
}

func contents(t *testing.T, path string) string {
	t.Helper()
	text, err := os.ReadFile(path)
	must(t, err)
	return string(text)
}

func setContents(t *testing.T, path, text string) {
	t.Helper()
	must(t, os.WriteFile(path, []byte(text), 0o666))
}

// savedScenario returns the path of a new file that holds this scenario.
func savedScenario(t *testing.T, scenario appeals.Scenario) string {
	t.Helper()
	path := newPath(t, "scenario.json")
	must(t, save(path, scenario))
	return path
}

// savedRun saves a scenario, and returns its path with the report and the summary that it gives.
func savedRun(t *testing.T, scenario appeals.Scenario) (path, report, summary string) {
	t.Helper()
	path, reportPath := savedScenario(t, scenario), newPath(t, "report.json")
	var out strings.Builder
	must(t, command(&out, []string{"run", path, reportPath}))
	return path, contents(t, reportPath), out.String()
}
