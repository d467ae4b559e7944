//go:build unix

package main

import (
	"io"
	"os"
	"path/filepath"
	"syscall"
	"testing"
)

func contents(t *testing.T, path string) string {
	t.Helper()
	text, err := os.ReadFile(path)
	must(t, err)
	return string(text)
}

// withRoom runs a command that can't write a file beyond this many bytes, as on a full disk.
func withRoom(t *testing.T, room uint64, args ...string) error {
	t.Helper()
	var usual syscall.Rlimit
	must(t, syscall.Getrlimit(syscall.RLIMIT_FSIZE, &usual))
	must(t, syscall.Setrlimit(syscall.RLIMIT_FSIZE, &syscall.Rlimit{Cur: min(room, usual.Cur), Max: usual.Max}))
	defer func() { must(t, syscall.Setrlimit(syscall.RLIMIT_FSIZE, &usual)) }()
	return command(io.Discard, args)
}

func TestReportIsNotSavedOverItsScenario(t *testing.T) {
	path := filepath.Join(t.TempDir(), "s.json")
	must(t, save(path, threeAppeals()))
	before := contents(t, path)
	if err := command(io.Discard, []string{"run", path, path}); err == nil {
		t.Error("the command succeeded")
	}
	if contents(t, path) != before {
		t.Error("the scenario was lost")
	}
}

func TestFullDiskKeepsTheLastReport(t *testing.T) {
	scenario, report := filepath.Join(t.TempDir(), "s.json"), filepath.Join(t.TempDir(), "r.json")
	must(t, save(scenario, threeAppeals()))
	must(t, command(io.Discard, []string{"run", scenario, report}))
	before := contents(t, report)
	if err := withRoom(t, 100, "run", scenario, report); err == nil {
		t.Error("the command succeeded")
	}
	if contents(t, report) != before {
		t.Error("the last report was lost")
	}
}
