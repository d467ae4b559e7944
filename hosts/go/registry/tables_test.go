package main

import (
	"fmt"
	"io"
	"regexp"
	"strings"
	"testing"

	"tribunal/appeals"
)

// compared returns the cells of compare's table, by policy and then by heading.
func compared(t *testing.T, scenario appeals.Scenario) map[string]map[string]string {
	t.Helper()
	var out strings.Builder
	must(t, compare(&out, scenario))
	lines := strings.Split(strings.TrimSpace(out.String()), "\n")
	gap := regexp.MustCompile("  +")
	headings := gap.Split(lines[1], -1)
	rows := map[string]map[string]string{}
	for _, line := range lines[2:] {
		row := map[string]string{}
		for i, text := range gap.Split(line, -1) {
			row[headings[i]] = text
		}
		rows[row["policy"]] = row
	}
	return rows
}

// plainRow works out a row from twenty direct runs, with none of compare's helpers. It takes the
// ages from the waiting list. It also returns how many of the runs left a backlog.
func plainRow(t *testing.T, scenario appeals.Scenario, policy appeals.Policy) (map[string]string, float64) {
	t.Helper()
	scenario = withPolicy(scenario, policy)

	var daysOpen, final, median, oldest, sittings, withBacklog float64
	least, most := len(scenario.Appeals), 0
	for range 20 {
		report, err := appeals.Run(scenario)
		must(t, err)
		scenario.Seed++
		for _, backlog := range report.BacklogByDay {
			daysOpen += float64(backlog)
		}
		sittings += float64(len(report.Sittings))
		open := len(report.Waiting)
		final += float64(open)
		least, most = min(least, open), max(most, open)
		if open > 0 {
			withBacklog++
			median += float64(report.Waiting[(open-1)/2].Age+report.Waiting[open/2].Age) / 2
			oldest += float64(report.Waiting[0].Age)
		}
	}

	age := func(total float64) string {
		switch withBacklog {
		case 0:
			return "-"
		case 20:
			return fmt.Sprintf("%.0f", total/20)
		}
		return fmt.Sprintf("%.0f (%.0f of 20 runs)", total/withBacklog, withBacklog)
	}
	return map[string]string{
		"policy":          string(policy),
		"average backlog": fmt.Sprintf("%.0f", daysOpen/float64(scenario.LastDay+1)/20),
		"final backlog":   fmt.Sprintf("%.0f", final/20),
		"(range)":         fmt.Sprintf("(%d-%d)", least, most),
		"median age":      age(median),
		"oldest":          age(oldest),
		"sittings":        fmt.Sprintf("%.0f", sittings/20),
	}, withBacklog
}

func expectRow(t *testing.T, got, want map[string]string) {
	t.Helper()
	if fmt.Sprint(got) != fmt.Sprint(want) {
		t.Errorf("got %v, want %v", got, want)
	}
}

func TestTables(t *testing.T) {
	var out strings.Builder
	report, err := appeals.Run(threeAppeals())
	must(t, err)
	must(t, summarize(&out, report))
	must(t, compare(&out, threeAppeals()))
	want := `Open appeals: 2. Age in days: median 4, mean 4, oldest 4.
waiting for        appeals
first hearing day  1
its judge          1
Means of 20 runs to day 4, with ages in days:
policy               average backlog  final backlog  (range)  median age  oldest  sittings
no test case         3                2              (2-2)    4           4       5
test case            2                1              (1-1)    4           4       5
test case and pause  2                1              (1-1)    4           4       5
`
	if out.String() != want {
		t.Errorf("got\n%s", out.String())
	}
}

func TestCompareAveragesTwentySeeds(t *testing.T) {
	scenario := invent(8, 2)
	rows := compared(t, scenario)
	isSeen := map[string]bool{}
	for _, policy := range []appeals.Policy{appeals.NoTestCase, appeals.TestCase, appeals.TestCaseAndPause} {
		want, _ := plainRow(t, scenario, policy)
		expectRow(t, rows[string(policy)], want)
		for _, text := range want {
			if isSeen[text] {
				t.Errorf("two cells are %s, so this scenario wouldn't show if they were swapped", text)
			}
			isSeen[text] = true
		}
	}
}

// The shortlisted appeal is too long to end, so it takes every sitting wherever it's the test case.
func TestCompareKeepsShortlists(t *testing.T) {
	scenario := threeAppeals()
	scenario.Appeals[2].HearingDays = 9
	scenario.Questions[0].Shortlist = []int64{2}
	path := savedScenario(t, scenario)
	loaded, err := load(path)
	must(t, err)
	rows := compared(t, loaded)
	for policy, want := range map[appeals.Policy]string{
		appeals.NoTestCase: "2", appeals.TestCase: "3", appeals.TestCaseAndPause: "3",
	} {
		if got := rows[string(policy)]["final backlog"]; got != want {
			t.Errorf("%s left %s appeals, want %s", policy, got, want)
		}
	}
}

func TestCompareTakesAgesFromRunsWithABacklog(t *testing.T) {
	scenario := threeAppeals()
	scenario.LastDay = 400
	want := map[string]string{"median age": "-", "oldest": "-"}
	scenario = withSettlementChance(scenario, 1)
	row := compared(t, scenario)[string(appeals.NoTestCase)]
	expectRow(t, map[string]string{"median age": row["median age"], "oldest": row["oldest"]}, want)

	scenario = withSettlementChance(scenario, 0.6)
	want, withBacklog := plainRow(t, scenario, appeals.NoTestCase)
	if withBacklog == 0 || withBacklog == 20 {
		t.Fatalf("%v runs left a backlog, and this test needs some of each kind", withBacklog)
	}
	expectRow(t, compared(t, scenario)[string(appeals.NoTestCase)], want)
}

func TestEachCellIsOfTwentyRunsOrSaysHowMany(t *testing.T) {
	scenario := threeAppeals()
	scenario.LastDay = 400
	isSeen := map[float64]bool{}
	for percent := range 101 {
		scenario.Seed += 20
		scenario = withSettlementChance(scenario, float64(percent)/100)
		for policy, row := range compared(t, scenario) {
			want, withBacklog := plainRow(t, scenario, appeals.Policy(policy))
			expectRow(t, row, want)
			isSeen[withBacklog] = true
		}
	}
	if !isSeen[0] || !isSeen[1] || !isSeen[19] || !isSeen[20] {
		t.Errorf("these counts of runs with a backlog miss an edge: %v", isSeen)
	}
}

// With no judge, the one appeal is 400 days old unless it has settled, which it nearly always has.
func TestCompareSaysWhenAnAgeIsFromFewerRuns(t *testing.T) {
	scenario := threeAppeals()
	scenario.LastDay, scenario.Judges, scenario.Appeals = 400, nil, scenario.Appeals[:1]
	scenario.Appeals[0].SettlementChance = 0.9
	if got := compared(t, scenario)[string(appeals.NoTestCase)]["oldest"]; got != "400 (1 of 20 runs)" {
		t.Errorf("the oldest is %s", got)
	}
}

func TestReadmeShowsWhatRunAndCompareSay(t *testing.T) {
	path := newPath(t, "scenario.json")
	must(t, command(io.Discard, []string{"invent", "10", "1", path}))
	readme := contents(t, "../../../README.md")
	for _, args := range [][]string{{"run", path, newPath(t, "report.json")}, {"compare", path}} {
		var out strings.Builder
		must(t, command(&out, args))
		if !strings.Contains(readme, "```\n"+out.String()+"```\n") {
			t.Errorf("README.md doesn't show\n%s", out.String())
		}
	}
}

func TestCompareWithNothingSentBack(t *testing.T) {
	scenario := invent(1, 10)
	for i := range scenario.Appeals {
		scenario.Appeals[i].SendBackChance = 0
	}
	rows := compared(t, scenario)
	for policy, want := range map[appeals.Policy]string{
		appeals.NoTestCase:       "956 1020 7074",
		appeals.TestCase:         "516 351 6686",
		appeals.TestCaseAndPause: "468 368 5112",
	} {
		row := rows[string(policy)]
		if got := row["average backlog"] + " " + row["final backlog"] + " " + row["sittings"]; got != want {
			t.Errorf("%s gave %s, want %s", policy, got, want)
		}
	}

	// This was README's table before further appeals could bind or send a case back.
	scenario.Procedure.FurtherAppealsBind = false
	var out strings.Builder
	must(t, compare(&out, scenario))
	want := `Means of 20 runs to day 2189, with ages in days:
policy               average backlog  final backlog  (range)      median age  oldest  sittings
no test case         1023             1162           (1136-1198)  387         1175    7074
test case            516              353            (328-379)    128         673     6691
test case and pause  469              380            (319-430)    137         1038    5101
`
	if out.String() != want {
		t.Errorf("got\n%s", out.String())
	}
}

func TestSummaryTellsItsFiguresApart(t *testing.T) {
	scenario := threeAppeals()
	scenario.Judges = nil
	scenario.Procedure.NoticeDays = 10
	scenario.Appeals[0].Filed, scenario.Appeals[1].Filed = -100, -8
	path := savedScenario(t, scenario)
	var out strings.Builder
	must(t, command(&out, []string{"run", path, newPath(t, "report.json")}))
	must(t, summarize(&out, appeals.Report{}))
	want := `Open appeals: 3. Age in days: median 12, mean 40, oldest 104.
waiting for        appeals
first hearing day  2
notice             1
No appeals are open.
`
	if out.String() != want {
		t.Errorf("got\n%s", out.String())
	}
}
