// Command registry invents scenarios, keeps their reports, and compares policies on them.
package main

import (
	"errors"
	"fmt"
	"io"
	"os"
	"strconv"

	"tribunal/appeals"
)

var errUsage = errors.New(`usage:
  registry invent JUDGES SEED SCENARIO.json   make up a tribunal with that many judges
  registry run SCENARIO.json REPORT.json      save its report, and print a summary
  registry compare SCENARIO.json              try each policy on all of its questions`)

func main() {
	if err := command(os.Stdout, os.Args[1:]); err != nil {
		fmt.Fprintln(os.Stderr, err)
		os.Exit(1)
	}
}

func command(out io.Writer, args []string) error {
	switch {
	case len(args) == 4 && args[0] == "invent":
		return inventCommand(args[1], args[2], args[3])
	case len(args) == 3 && args[0] == "run":
		return runCommand(out, args[1], args[2])
	case len(args) == 2 && args[0] == "compare":
		return compareCommand(out, args[1])
	}
	return errUsage
}

func inventCommand(judgesText, seedText, scenarioPath string) error {
	judges, err := strconv.Atoi(judgesText)
	if err != nil || judges < 1 {
		return errors.New("JUDGES must be a whole number, at least 1")
	}
	seed, err := strconv.ParseUint(seedText, 10, 64)
	if err != nil {
		return errors.New("SEED must be a whole number, at least 0")
	}
	return save(scenarioPath, invent(seed, judges))
}

func runCommand(out io.Writer, scenarioPath, reportPath string) error {
	saveReport := reportSaver(reportPath)
	scenario, err := load(scenarioPath)
	if err != nil {
		return err
	}
	report, err := appeals.Run(scenario)
	if err != nil {
		return err
	}

	err = saveReport(report)
	if err == nil {
		err = summarize(out, report)
	}
	warnIfJudgesRunOut(scenario) // The scenario was accepted, so this is due even if the save failed.
	return err
}

func compareCommand(out io.Writer, scenarioPath string) error {
	scenario, err := load(scenarioPath)
	if err != nil {
		return err
	}
	if err := compare(out, scenario); err != nil {
		return err // The scenario may have been refused, and such a one gets no warning.
	}
	warnIfJudgesRunOut(scenario)
	return nil
}

// Once every calendar has ended, the backlog only ages or settles, which skews its figures. The
// commands warn last, so that the warning comes after those figures.
func warnIfJudgesRunOut(scenario appeals.Scenario) {
	latest := int32(-1)
	for _, judge := range scenario.Judges {
		for _, day := range judge.SittingDays {
			latest = max(latest, day)
		}
	}
	if latest < 0 {
		fmt.Fprintln(os.Stderr, "warning: no judge ever sits")
	} else if latest < scenario.LastDay {
		fmt.Fprintf(os.Stderr, "warning: no judge sits after day %d, but the run goes on to day %d\n",
			latest, scenario.LastDay)
	}
}
