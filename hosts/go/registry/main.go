// Command registry invents scenarios, keeps their reports, and compares policies on them.
package main

import (
	"encoding/json"
	"errors"
	"fmt"
	"io"
	"os"
	"strconv"

	"tribunal/appeals"
)

var errUsage = errors.New(`usage:
  registry invent JUDGES SEED SCENARIO.json   make up a tribunal with that many judges
  registry run SCENARIO.json REPORT.json      save its report, and print a summary
  registry compare SCENARIO.json              try each policy on all of its questions`)

func main() {
	if err := command(os.Stdout, os.Args[1:]); err != nil {
		fmt.Fprintln(os.Stderr, err)
		os.Exit(1)
	}
}

func command(out io.Writer, args []string) error {
	switch {
	case len(args) == 4 && args[0] == "invent":
		judges, err := strconv.Atoi(args[1])
		if err != nil || judges < 1 {
			return errors.New("JUDGES must be a whole number, at least 1")
		}
		seed, err := strconv.ParseUint(args[2], 10, 64)
		if err != nil {
			return errors.New("SEED must be a whole number, at least 0")
		}
		return save(args[3], invent(seed, judges))

	case len(args) == 3 && args[0] == "run":
		scenario, err := load(args[1])
		if err != nil {
			return err
		}
		report, err := appeals.Run(scenario)
		if err != nil {
			return err
		}
		if err := save(args[2], report); err != nil {
			return err
		}
		return summarize(out, report)

	case len(args) == 2 && args[0] == "compare":
		scenario, err := load(args[1])
		if err != nil {
			return err
		}
		return compare(out, scenario)
	}
	return errUsage
}

func load(path string) (appeals.Scenario, error) {
	var scenario appeals.Scenario
	file, err := os.Open(path)
	if err != nil {
		return scenario, err
	}
	defer file.Close()

	// A misspelled field would otherwise be left as 0, and quietly change the answer.
	decoder := json.NewDecoder(file)
	decoder.DisallowUnknownFields()
	if err := decoder.Decode(&scenario); err != nil {
		return scenario, fmt.Errorf("%s: %w", path, err)
	}
	return scenario, nil
}

func save(path string, value any) error {
	text, err := json.MarshalIndent(value, "", " ")
	if err != nil {
		return err
	}
	return os.WriteFile(path, append(text, '\n'), 0o666)
}
