package main

import (
	"fmt"
	"io"
	"maps"
	"slices"
	"text/tabwriter"

	"tribunal/appeals"
)

// summarize prints the backlog's age, and how many appeals wait for each reason.
func summarize(out io.Writer, report appeals.Report) error {
	if report.Age == nil {
		_, err := fmt.Fprintln(out, "No appeals are open.")
		return err
	}

	counts := map[appeals.Reason]int{}
	for _, waiting := range report.Waiting {
		counts[waiting.Reason]++
	}
	table := tabwriter.NewWriter(out, 0, 0, 2, ' ', 0)
	fmt.Fprintf(table, "Open appeals: %d. Age in days: median %.0f, mean %.0f, oldest %d.\n",
		len(report.Waiting), report.Age.Median, report.Age.Mean, report.Age.Oldest)
	fmt.Fprintln(table, "waiting for\tappeals")
	for _, reason := range slices.Sorted(maps.Keys(counts)) {
		fmt.Fprintf(table, "%s\t%d\n", reason, counts[reason])
	}
	return table.Flush()
}

// One run can turn on whether a single test case is appealed, so each policy gets several.
const runs = 20

// compare prints each policy's results, averaged over the same seeds.
func compare(out io.Writer, scenario appeals.Scenario) error {
	firstSeed := scenario.Seed
	scenario.Questions = slices.Clone(scenario.Questions)
	table := tabwriter.NewWriter(out, 0, 0, 2, ' ', 0)
	fmt.Fprintf(table, "Means of %d runs to day %d, with ages in days:\n", runs, scenario.LastDay)
	fmt.Fprintln(table, "policy\taverage backlog\tfinal backlog\t(range)\tmedian age\toldest\tsittings")

	for _, policy := range []appeals.Policy{appeals.NoTestCase, appeals.TestCase, appeals.TestCaseAndPause} {
		for i := range scenario.Questions {
			scenario.Questions[i].Policy = policy
		}
		var average, final, median, oldest, sittings []float64
		for run := range uint64(runs) {
			scenario.Seed = firstSeed + run
			report, err := appeals.Run(scenario)
			if err != nil {
				return err
			}
			average = append(average, mean(report.BacklogByDay))
			final = append(final, float64(len(report.Waiting)))
			sittings = append(sittings, float64(len(report.Sittings)))
			if report.Age != nil {
				median = append(median, report.Age.Median)
				oldest = append(oldest, float64(report.Age.Oldest))
			}
		}
		fmt.Fprintf(table, "%s\t%s\t%s\t(%.0f-%.0f)\t%s\t%s\t%s\n", policy, cell(average), cell(final),
			slices.Min(final), slices.Max(final), cell(median), cell(oldest), cell(sittings))
	}
	return table.Flush()
}

func mean[T int64 | float64](values []T) float64 {
	var total T
	for _, value := range values {
		total += value
	}
	return float64(total) / float64(len(values))
}

// cell shows a mean. If only some runs had a value, it says how many, and if none did, it's a dash.
func cell(values []float64) string {
	switch len(values) {
	case 0:
		return "-"
	case runs:
		return fmt.Sprintf("%.0f", mean(values))
	}
	return fmt.Sprintf("%.0f (%d of %d runs)", mean(values), len(values), runs)
}
