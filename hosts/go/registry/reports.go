package main

import (
	"bytes"
	"encoding/json"
	"fmt"
	"os"

	"tribunal/appeals"
)

// reportSaver returns a function that saves one report. That replaces nothing but a report, since
// any other file may be someone's work. A large one is slow to recognize, so that starts now, and
// goes on during the run.
func reportSaver(path string) func(appeals.Report) error {
	earlier := make(chan []byte, 1)
	go func() { earlier <- readReport(path) }()
	return func(report appeals.Report) error {
		text, err := encode(report)
		if err != nil {
			return err
		}
		if err := checkNothingIsLost(path, <-earlier); err != nil {
			return err
		}
		return write(path, text)
	}
}

// readReport returns a file's text if that's a report, and otherwise nil. It only saves time for
// checkNothingIsLost, which meets any error again and reports it.
func readReport(path string) []byte {
	if kind, _ := kindOf(path); kind != regularFile {
		return nil
	}
	text, err := os.ReadFile(path)
	if err != nil || !isReport(text) {
		return nil
	}
	return text
}

// checkNothingIsLost fails if a save would destroy anything but a report. The file may have changed
// during the run, so this reads it afresh, but needn't decode a text that's known to be a report.
func checkNothingIsLost(path string, knownReport []byte) error {
	kind, err := kindOf(path)
	if err != nil {
		return err
	}
	switch kind {
	case noFile, standardOutput, stream:
		return nil
	case regularFile:
		text, err := os.ReadFile(path)
		if err != nil {
			return fmt.Errorf("%w, so the report needs another name", err)
		}
		if len(text) == 0 || bytes.Equal(text, knownReport) || isReport(text) {
			return nil
		}
	}
	return fmt.Errorf("%s isn't a report, so the report needs another name", path)
}

// isReport is whether the text is one whole report and nothing more, however it's laid out.
func isReport(text []byte) bool {
	var report appeals.Report
	decoder := json.NewDecoder(bytes.NewReader(text))
	decoder.DisallowUnknownFields()
	if decoder.Decode(&report) != nil || len(bytes.TrimSpace(text[decoder.InputOffset():])) > 0 {
		return false
	}

	// The decoder lets a field be missing or repeated, and checkDocument is slow on a large report.
	// So this compares the number of fields with that in a fresh encoding, which has each just once.
	// Colons give that number, since JSON has one after each field's name, and any others are inside
	// strings, which the encoding has too. A text that both leaves out one field and repeats another
	// can still pass (see NOTES.md).
	whole, err := json.Marshal(report)
	return err == nil && bytes.Count(text, []byte(":")) == bytes.Count(whole, []byte(":"))
}
