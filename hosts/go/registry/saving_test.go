//go:build unix

package main

import (
	"fmt"
	"io"
	"maps"
	"os"
	"path/filepath"
	"slices"
	"syscall"
	"testing"

	"tribunal/appeals"
)

func contents(t *testing.T, path string) string {
	t.Helper()
	text, err := os.ReadFile(path)
	must(t, err)
	return string(text)
}

// withRoom runs a command that can't write a file beyond this many bytes, as on a full disk.
func withRoom(t *testing.T, room uint64, args ...string) error {
	t.Helper()
	var usual syscall.Rlimit
	must(t, syscall.Getrlimit(syscall.RLIMIT_FSIZE, &usual))
	must(t, syscall.Setrlimit(syscall.RLIMIT_FSIZE, &syscall.Rlimit{Cur: min(room, usual.Cur), Max: usual.Max}))
	defer func() { must(t, syscall.Setrlimit(syscall.RLIMIT_FSIZE, &usual)) }()
	return command(io.Discard, args)
}

func TestReportIsNotSavedOverItsScenario(t *testing.T) {
	path := filepath.Join(t.TempDir(), "s.json")
	must(t, save(path, threeAppeals()))
	before := contents(t, path)
	if err := command(io.Discard, []string{"run", path, path}); err == nil {
		t.Error("the command succeeded")
	}
	if contents(t, path) != before {
		t.Error("the scenario was lost")
	}
}

func TestFullDiskKeepsTheLastReport(t *testing.T) {
	scenario, report := filepath.Join(t.TempDir(), "s.json"), filepath.Join(t.TempDir(), "r.json")
	must(t, save(scenario, threeAppeals()))
	must(t, command(io.Discard, []string{"run", scenario, report}))
	before := contents(t, report)
	if err := withRoom(t, 100, "run", scenario, report); err == nil {
		t.Error("the command succeeded")
	}
	if contents(t, report) != before {
		t.Error("the last report was lost")
	}
}

// kept describes each entry in a folder by its permissions, its type and what it holds.
func kept(t *testing.T, folder string) map[string]string {
	t.Helper()
	entries, err := os.ReadDir(folder)
	must(t, err)
	files := map[string]string{}
	for _, entry := range entries {
		info, err := entry.Info()
		must(t, err)
		files[entry.Name()] = fmt.Sprintln(info.Mode()) + contents(t, filepath.Join(folder, entry.Name()))
	}
	return files
}

// Tries each command that saves, on each kind of file that's kept, with and without room to finish.
func TestCommandSavesInFullOrChangesNothing(t *testing.T) {
	const plenty = 1 << 30
	sameFile := map[string][]string{
		"scenario":    {"scenario", "to scenario"},
		"to scenario": {"scenario", "to scenario"},
		"other":       {"other"},
		"report":      {"report", "to report"},
		"to report":   {"report", "to report"},
	}
	for target, names := range sameFile {
		for _, room := range []uint64{0, 100, plenty} {
			for _, verb := range []string{"invent", "run"} {
				folder := t.TempDir()
				at := func(name string) string { return filepath.Join(folder, name) }
				must(t, save(at("scenario"), threeAppeals()))
				must(t, save(at("other"), appeals.Scenario{Seed: 5}))
				must(t, save(at("report"), appeals.Report{}))
				must(t, os.Chmod(at("report"), 0o640))
				must(t, os.Symlink("scenario", at("to scenario")))
				must(t, os.Symlink("report", at("to report")))

				args := []string{"invent", "1", "1"}
				if verb == "run" {
					args = []string{"run", at("scenario")}
				}
				want := kept(t, folder)
				shouldSave := room == plenty && (verb == "invent" || slices.Contains(names, "report"))
				if shouldSave {
					fresh := filepath.Join(t.TempDir(), "fresh")
					must(t, command(io.Discard, append(args, fresh)))
					for _, name := range names {
						info, err := os.Lstat(at(name))
						must(t, err)
						want[name] = fmt.Sprintln(info.Mode()) + contents(t, fresh)
					}
				}

				err := withRoom(t, room, append(args, at(target))...)
				if (err == nil) != shouldSave || !maps.Equal(kept(t, folder), want) {
					t.Errorf("%s to %q with room for %d: wrong files or result (%v)", verb, target, room, err)
				}
			}
		}
	}
}
