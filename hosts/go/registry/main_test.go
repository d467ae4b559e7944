package main

import (
	"encoding/json"
	"reflect"
	"strings"
	"testing"

	"tribunal/appeals"
)

func TestSavedScenarioGivesTheSameReport(t *testing.T) {
	scenarioPath, reportPath := newPath(t, "scenario.json"), newPath(t, "report.json")
	var out strings.Builder
	must(t, command(&out, []string{"invent", "2", "7", scenarioPath}))
	must(t, command(&out, []string{"run", scenarioPath, reportPath}))

	var saved appeals.Report
	must(t, json.Unmarshal([]byte(contents(t, reportPath)), &saved))
	want, err := appeals.Run(invent(7, 2))
	must(t, err)
	if !reflect.DeepEqual(saved, want) {
		t.Error("the saved report differs from a direct run's")
	}
}

func TestBadCommands(t *testing.T) {
	path := fileHolding(t, `{"LastDays": 9}`)
	for want, args := range map[string][]string{
		"usage":    {"run", path},
		"JUDGES":   {"invent", "0", "1", path},
		"SEED":     {"invent", "1", "-1", path},
		"LastDays": {"compare", path},
	} {
		if err := command(&strings.Builder{}, args); err == nil || !strings.Contains(err.Error(), want) {
			t.Errorf("%v gave %v", args, err)
		}
	}
}
