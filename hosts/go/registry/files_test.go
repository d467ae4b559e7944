package main

import (
	"encoding/json"
	"os"
	"path/filepath"
	"strings"
	"testing"
)

func TestSlipsOfTheHandAreRefused(t *testing.T) {
	saved, err := json.Marshal(threeAppeals())
	must(t, err)
	path := filepath.Join(t.TempDir(), "s.json")
	for _, slip := range []struct{ was, is, want string }{
		{`,"Appeals"`, `},"Appeals"`, "line 1: there's more after the scenario's closing brace"},
		{`"Seed"`, "\"LastDay\":100,\n\"Seed\"", "line 2: LastDay is given twice"},
		{`"Questions":[0]`, `"Questions":[null]`, "line 1: a list can't hold null"},
	} {
		must(t, os.WriteFile(path, []byte(strings.Replace(string(saved), slip.was, slip.is, 1)), 0o666))
		if _, err := load(path); err == nil || err.Error() != path+": "+slip.want {
			t.Errorf("%s gave %v, want %s", slip.is, err, slip.want)
		}
	}
}
