package main

import (
	"encoding/json"
	"regexp"
	"slices"
	"strings"
	"testing"
)

func TestSlipsOfTheHandAreRefused(t *testing.T) {
	saved, err := json.Marshal(threeAppeals())
	must(t, err)
	for _, slip := range []struct{ was, is, want string }{
		{`,"Appeals"`, `},"Appeals"`, "line 1: there's more after the scenario's closing brace"},
		{`"Seed"`, "\"LastDay\":100,\n\"Seed\"", "line 2: LastDay is given twice"},
		{`"Questions":[0]`, `"Questions":[null]`, "line 1: a list can't hold null"},
	} {
		path := fileHolding(t, strings.Replace(string(saved), slip.was, slip.is, 1))
		if _, err := load(path); err == nil || err.Error() != path+": "+slip.want {
			t.Errorf("%s gave %v, want %s", slip.is, err, slip.want)
		}
	}
}

func figuresIn(text string) []string {
	return slices.Sorted(slices.Values(regexp.MustCompile(`\d+`).FindAllString(text, -1)))
}

// Inserts each scrap at each place in a scenario that gives every field.
func TestLoadedScenarioHasJustTheFiguresInItsFile(t *testing.T) {
	scenario, days := threeAppeals(), int32(9)
	scenario.Appeals = scenario.Appeals[:1]
	scenario.Judges[0].LastStart, scenario.Questions[0].LongestPause = &days, &days
	scenario.Questions[0].Shortlist = []int64{0}
	saved, err := json.Marshal(scenario)
	must(t, err)
	text := string(saved)

	scraps := []string{"}", "]", "{", "[", ",", "\n", "77", "77,", "null,", ",null", text}
	for _, field := range regexp.MustCompile(`"\w+":`).FindAllString(text, -1) {
		scraps = append(scraps, field+"77,", field+"[77],", ","+strings.ToLower(field)+"77")
	}

	path := newPath(t, "scenario.json")
	accepted := 0
	for at := range len(text) + 1 {
		if 0 < at && at < len(text) && !strings.ContainsAny(text[at-1:at+1], "{}[],:") {
			continue // This is inside a word or a number.
		}
		for _, scrap := range scraps {
			edited := text[:at] + scrap + text[at:]
			setContents(t, path, edited)
			loaded, err := load(path)
			if err != nil {
				continue
			}
			accepted++
			again, err := json.Marshal(loaded)
			must(t, err)
			if !slices.Equal(figuresIn(string(again)), figuresIn(edited)) {
				t.Errorf("%s at byte %d was accepted, and read as something else", scrap, at)
			}
		}
	}
	if accepted < 100 {
		t.Errorf("only %d edits were accepted, though line breaks and new figures should be", accepted)
	}
}
