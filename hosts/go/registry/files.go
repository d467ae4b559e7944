package main

import (
	"bytes"
	"cmp"
	"encoding/json"
	"errors"
	"fmt"
	"io"
	"os"
	"path/filepath"
	"slices"
	"strings"

	"tribunal/appeals"
)

// load reads a scenario. People edit these by hand, so it refuses whatever Go's decoder would skip
// or guess at, which would quietly change the answer.
func load(path string) (appeals.Scenario, error) {
	var scenario appeals.Scenario
	text, err := os.ReadFile(path)
	if err != nil {
		return scenario, err
	}

	decoder := json.NewDecoder(bytes.NewReader(text))
	decoder.DisallowUnknownFields()
	if err := decoder.Decode(&scenario); err != nil {
		return scenario, fmt.Errorf("%s: %w", path, err)
	}

	tokens := json.NewDecoder(bytes.NewReader(text))
	if err := checkDocument(tokens); err != nil {
		line := 1 + bytes.Count(text[:tokens.InputOffset()], []byte("\n"))
		return scenario, fmt.Errorf("%s: line %d: %w", path, line, err)
	}
	return scenario, nil
}

func checkDocument(tokens *json.Decoder) error {
	if err := checkValue(tokens, false); err != nil {
		return err
	}
	if _, err := tokens.Token(); err != io.EOF {
		return errors.New("there's more after the scenario's closing brace")
	}
	return nil
}

// checkValue reads one value, and refuses a repeated field or a null item anywhere inside it.
func checkValue(tokens *json.Decoder, isInList bool) error {
	first, err := tokens.Token()
	if err != nil {
		return err
	}
	if first == nil && isInList {
		return errors.New("a list can't hold null")
	}
	isList, isObject := first == json.Delim('['), first == json.Delim('{')
	if !isList && !isObject {
		return nil
	}

	var fields []string
	for tokens.More() {
		if isObject {
			key, err := tokens.Token()
			if err != nil {
				return err
			}
			// The decoder ignores a field's case.
			field := key.(string)
			if slices.ContainsFunc(fields, func(seen string) bool { return strings.EqualFold(seen, field) }) {
				return fmt.Errorf("%s is given twice", field)
			}
			fields = append(fields, field)
		}
		if err := checkValue(tokens, isList); err != nil {
			return err
		}
	}
	_, err = tokens.Token() // The closing bracket.
	return err
}

// reportSaver returns a function that saves one report. That replaces nothing but a report, since
// any other file may be someone's work. A large one is slow to read, so the reading starts now.
func reportSaver(path string) func(appeals.Report) error {
	known := make(chan []byte, 1)
	go func() {
		text, _ := earlierReport(path, nil) // The file may yet change, so the save looks again.
		known <- text
	}()
	return func(report appeals.Report) error {
		text, err := encode(report)
		if err != nil {
			return err
		}
		if _, err := earlierReport(path, <-known); err != nil {
			return err
		}
		return write(path, text)
	}
}

// earlierReport returns any report that a save would replace, and fails if it would lose anything
// else. It needn't decode a text that's already known to be a report.
func earlierReport(path string, known []byte) ([]byte, error) {
	info, err := os.Stat(path)
	if errors.Is(err, os.ErrNotExist) {
		return nil, nil
	}
	if err != nil {
		return nil, err
	}
	if isStandardOutput(info) || info.Mode()&(os.ModeNamedPipe|os.ModeCharDevice) != 0 {
		return nil, nil
	}
	if info.Mode().IsRegular() {
		text, err := os.ReadFile(path)
		if err != nil {
			return nil, fmt.Errorf("%w, so the report needs another name", err)
		}
		if len(text) == 0 || bytes.Equal(text, known) || isReport(text) {
			return text, nil
		}
	}
	return nil, fmt.Errorf("%s isn't a report, so the report needs another name", path)
}

// isReport is whether the text is one whole report and nothing more, however it's laid out.
func isReport(text []byte) bool {
	var report appeals.Report
	decoder := json.NewDecoder(bytes.NewReader(text))
	decoder.DisallowUnknownFields()
	if decoder.Decode(&report) != nil || len(bytes.TrimSpace(text[decoder.InputOffset():])) > 0 {
		return false
	}

	// The decoder lets a field be missing or repeated. checkDocument is slow on a large report, so
	// this counts the fields, by their colons.
	whole, err := json.Marshal(report)
	return err == nil && bytes.Count(text, []byte(":")) == bytes.Count(whole, []byte(":"))
}

func save(path string, value any) error {
	text, err := encode(value)
	if err != nil {
		return err
	}
	return write(path, text)
}

func encode(value any) ([]byte, error) {
	text, err := json.MarshalIndent(value, "", " ")
	return append(text, '\n'), err
}

func write(path string, text []byte) error {
	info, err := os.Stat(path)
	switch {
	case err == nil && isStandardOutput(info):
		// Opening it again by name would start at the top of any file that it's sent to.
		_, err := os.Stdout.Write(text)
		return err
	case err == nil && !info.Mode().IsRegular():
		return os.WriteFile(path, text, 0o666) // A pipe or a device can't be replaced.
	}
	return replace(path, text)
}

func isStandardOutput(info os.FileInfo) bool {
	output, err := os.Stdout.Stat()
	return err == nil && os.SameFile(info, output)
}

// replace keeps a file's old contents until all of the new ones are written. A new file is empty
// until then, since half a report would stop the next one from being saved.
func replace(path string, text []byte) error {
	// A rename would replace even a read-only file.
	old, err := os.OpenFile(path, os.O_WRONLY|os.O_CREATE, 0o666)
	if err != nil {
		return err
	}
	info, err := old.Stat()
	old.Close()
	if err != nil {
		return err
	}
	path, err = filepath.EvalSymlinks(path)
	if err != nil {
		return err
	}

	draft, err := os.CreateTemp(filepath.Dir(path), ".registry-*")
	if err != nil {
		return err
	}
	_, err = draft.Write(text)
	err = cmp.Or(err, draft.Chmod(info.Mode()))
	if err == nil && info.Size() > 0 {
		err = draft.Sync() // Otherwise a power cut could lose both the old contents and the new.
	}
	err = cmp.Or(err, draft.Close())
	if err == nil {
		err = os.Rename(draft.Name(), path)
	}
	if err != nil {
		os.Remove(draft.Name())
		return fmt.Errorf("%s is unchanged: %w", path, err)
	}
	return nil
}
