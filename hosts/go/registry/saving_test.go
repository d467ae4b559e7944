//go:build unix

package main

import (
	"encoding/json"
	"fmt"
	"io"
	"maps"
	"os"
	"path/filepath"
	"regexp"
	"slices"
	"strings"
	"sync"
	"testing"
	"time"

	"tribunal/appeals"
)

func expectRefusal(t *testing.T, scenario, target string) {
	t.Helper()
	before := contents(t, target)
	var out strings.Builder
	message := fmt.Sprint(command(&out, []string{"run", scenario, target}))
	isRefused := strings.Contains(message, target) && strings.Contains(message, "the report needs another name")
	if !isRefused || out.Len() > 0 || contents(t, target) != before {
		t.Errorf("a file that held %.60q wasn't refused and kept: %s", before, message)
	}
}

func TestReportIsNotSavedOverOtherWork(t *testing.T) {
	scenario, report, _ := savedRun(t, invent(1, 10))
	good := contents(t, scenario)
	target, link := newPath(t, "work"), newPath(t, "link")
	must(t, os.Symlink(target, link))
	for _, work := range []string{
		good,
		strings.Replace(good, `"Seed": 1,`, `"Seed": 1,,`, 1),
		strings.Replace(good, "LastDay", "LsatDay", 1),
		good[:len(good)/2],
		"{}",
		"Ask about the pauses.\n",
		report + "Ask about the pauses.\n",
	} {
		for _, name := range []string{target, link} {
			setContents(t, target, work)
			expectRefusal(t, scenario, name)
		}
	}
}

func TestReportIsNotSavedToAFolder(t *testing.T) {
	scenario := savedScenario(t, invent(1, 10))
	folder := t.TempDir()
	var out strings.Builder
	err := command(&out, []string{"run", scenario, folder})
	if fmt.Sprint(err) != folder+" isn't a report, so the report needs another name" || out.Len() > 0 {
		t.Errorf("got %v, and printed %q", err, out.String())
	}
}

func expectSave(t *testing.T, scenario, target, report, summary string) {
	t.Helper()
	var out strings.Builder
	if err := command(&out, []string{"run", scenario, target}); err != nil {
		t.Error(err)
	} else if contents(t, target) != report || out.String() != summary {
		t.Errorf("the report or the summary is wrong, with %s", target)
	}
}

func TestReportReplacesAnEmptyFileOrAReport(t *testing.T) {
	scenario, report, summary := savedRun(t, invent(1, 10))
	_, ofNoAppeals, _ := savedRun(t, appeals.Scenario{Procedure: appeals.Procedure{AdjournmentDays: 1}})
	target := newPath(t, "report.json")
	expectSave(t, scenario, target, report, summary)
	for _, earlier := range []string{"", report, ofNoAppeals} {
		setContents(t, target, earlier)
		expectSave(t, scenario, target, report, summary)
	}
}

// Changes a report that has each kind of entry, at each place. Only its layout may be lost.
func TestOnlyAWholeReportAndNothingMoreIsReplaced(t *testing.T) {
	paused := threeAppeals()
	paused.LastDay, paused.Questions[0].Policy = 0, appeals.TestCaseAndPause
	scenario, report, summary := savedRun(t, paused)
	target := newPath(t, "report.json")

	var others, layouts []string
	for _, span := range regexp.MustCompile(`[{}\[\],:]`).FindAllStringIndex(report, -1) {
		before, after := report[:span[1]], report[span[1]:]
		for _, note := range []string{"note", `"note",`, `"Note": "mine",`, "7 7", report} {
			others = append(others, before+note+after)
		}
		layouts = append(layouts, before+"\r\n\t"+after)
		if after != "\n" {
			others = append(others, before)
		}
	}
	for _, span := range regexp.MustCompile(`"\w+": [^\n]*,\n`).FindAllStringIndex(report, -1) {
		before, field, after := report[:span[0]], report[span[0]:span[1]], report[span[1]:]
		others = append(others, before+after, before+field+field+after, before+`"My`+field[1:]+after)
	}
	others = append(others, "\n", "null", "[]", "note"+report, "["+report+"]", "\x00\xff")

	var fields map[string]any
	must(t, json.Unmarshal([]byte(report), &fields))
	sorted, err := json.Marshal(fields)
	must(t, err)
	layouts = append(layouts, string(sorted))

	for _, text := range others {
		setContents(t, target, text)
		expectRefusal(t, scenario, target)
	}
	for _, text := range layouts {
		setContents(t, target, text)
		expectSave(t, scenario, target, report, summary)
	}
}

func TestNotesWrittenDuringARunAreKept(t *testing.T) {
	_, report, _ := savedRun(t, threeAppeals())
	target := fileHolding(t, report)
	saveReport := reportSaver(target)
	time.Sleep(50 * time.Millisecond) // This stands for the run.
	setContents(t, target, report+"note")
	if err := saveReport(appeals.Report{}); err == nil || contents(t, target) != report+"note" {
		t.Errorf("the note wasn't kept (%v)", err)
	}
}

func TestFailedSaveDoesNotBlockTheNext(t *testing.T) {
	scenario, report, summary := savedRun(t, threeAppeals())
	target := newPath(t, "report.json")
	if err := withRoom(t, 100, "run", scenario, target); err == nil {
		t.Error("the command succeeded")
	}
	expectSave(t, scenario, target, report, summary)
}

func TestRunsSaveToOneNewNameAtOnce(t *testing.T) {
	scenario, report, summary := savedRun(t, invent(1, 2))
	for range 10 {
		target := newPath(t, "report.json")
		var group sync.WaitGroup
		for range 6 {
			group.Add(1)
			go func() {
				defer group.Done()
				expectSave(t, scenario, target, report, summary)
			}()
		}
		group.Wait()
	}
}

// kept describes each entry in a folder by its permissions, its type and what it holds.
func kept(t *testing.T, folder string) map[string]string {
	t.Helper()
	entries, err := os.ReadDir(folder)
	must(t, err)
	files := map[string]string{}
	for _, entry := range entries {
		info, err := entry.Info()
		must(t, err)
		files[entry.Name()] = fmt.Sprintln(info.Mode()) + contents(t, filepath.Join(folder, entry.Name()))
	}
	return files
}

// Tries each command that saves, on each kind of file that's kept, with and without room to finish.
// That includes a report that's aimed at its own scenario, and a disk that fills over an earlier one.
func TestCommandSavesInFullOrChangesNothing(t *testing.T) {
	const plenty = 1 << 30
	sameFile := map[string][]string{
		"scenario":    {"scenario", "to scenario"},
		"to scenario": {"scenario", "to scenario"},
		"other":       {"other"},
		"notes":       {"notes"},
		"report":      {"report", "to report"},
		"to report":   {"report", "to report"},
	}
	for target, names := range sameFile {
		for _, room := range []uint64{0, 100, plenty} {
			for _, verb := range []string{"invent", "run"} {
				folder := t.TempDir()
				at := func(name string) string { return filepath.Join(folder, name) }
				must(t, save(at("scenario"), threeAppeals()))
				must(t, save(at("other"), appeals.Scenario{Seed: 5}))
				setContents(t, at("notes"), "Ask about the pauses.\n")
				must(t, save(at("report"), appeals.Report{}))
				must(t, os.Chmod(at("report"), 0o640))
				must(t, os.Symlink("scenario", at("to scenario")))
				must(t, os.Symlink("report", at("to report")))

				args := []string{"invent", "1", "1"}
				if verb == "run" {
					args = []string{"run", at("scenario")}
				}
				want := kept(t, folder)
				shouldSave := room == plenty && (verb == "invent" || slices.Contains(names, "report"))
				if shouldSave {
					fresh := newPath(t, "fresh")
					must(t, command(io.Discard, append(args, fresh)))
					for _, name := range names {
						info, err := os.Lstat(at(name))
						must(t, err)
						want[name] = fmt.Sprintln(info.Mode()) + contents(t, fresh)
					}
				}

				err := withRoom(t, room, append(args, at(target))...)
				if (err == nil) != shouldSave || !maps.Equal(kept(t, folder), want) {
					t.Errorf("%s to %q with room for %d: wrong files or result (%v)", verb, target, room, err)
				}
			}
		}
	}
}
