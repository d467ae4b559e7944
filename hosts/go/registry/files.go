package main

import (
	"bytes"
	"cmp"
	"encoding/json"
	"errors"
	"fmt"
	"io"
	"os"
	"path/filepath"
	"slices"
	"strings"

	"tribunal/appeals"
)

// load reads a scenario. People edit these by hand, so it refuses whatever Go's decoder would skip
// or guess at, which would quietly change the answer.
func load(path string) (appeals.Scenario, error) {
	var scenario appeals.Scenario
	text, err := os.ReadFile(path)
	if err != nil {
		return scenario, err
	}

	decoder := json.NewDecoder(bytes.NewReader(text))
	decoder.DisallowUnknownFields()
	if err := decoder.Decode(&scenario); err != nil {
		return scenario, fmt.Errorf("%s: %w", path, err)
	}

	tokens := json.NewDecoder(bytes.NewReader(text))
	if err := checkDocument(tokens); err != nil {
		line := 1 + bytes.Count(text[:tokens.InputOffset()], []byte("\n"))
		return scenario, fmt.Errorf("%s: line %d: %w", path, line, err)
	}
	return scenario, nil
}

func checkDocument(tokens *json.Decoder) error {
	if err := checkValue(tokens, false); err != nil {
		return err
	}
	if _, err := tokens.Token(); err != io.EOF {
		return errors.New("there's more after the scenario's closing brace")
	}
	return nil
}

// checkValue reads one value, and refuses a repeated field or a null item anywhere inside it.
func checkValue(tokens *json.Decoder, isInList bool) error {
	first, err := tokens.Token()
	if err != nil {
		return err
	}
	if first == nil && isInList {
		return errors.New("a list can't hold null")
	}
	isList, isObject := first == json.Delim('['), first == json.Delim('{')
	if !isList && !isObject {
		return nil
	}

	var fields []string
	for tokens.More() {
		if isObject {
			key, err := tokens.Token()
			if err != nil {
				return err
			}
			// The decoder ignores a field's case.
			field := key.(string)
			if slices.ContainsFunc(fields, func(seen string) bool { return strings.EqualFold(seen, field) }) {
				return fmt.Errorf("%s is given twice", field)
			}
			fields = append(fields, field)
		}
		if err := checkValue(tokens, isList); err != nil {
			return err
		}
	}
	_, err = tokens.Token() // The closing bracket.
	return err
}

// saveReport won't replace a scenario, since that may have been edited by hand.
func saveReport(path string, report appeals.Report) error {
	if info, err := os.Stat(path); err == nil && info.Mode().IsRegular() {
		if _, err := load(path); err == nil {
			return fmt.Errorf("%s is a scenario, so the report needs another name", path)
		}
	}
	return save(path, report)
}

func save(path string, value any) error {
	text, err := json.MarshalIndent(value, "", " ")
	if err != nil {
		return err
	}
	text = append(text, '\n')
	if info, err := os.Stat(path); err == nil && info.Mode().IsRegular() {
		return replace(path, text, info.Mode())
	}
	return os.WriteFile(path, text, 0o666) // A new file, a pipe or a device has nothing to lose.
}

// replace keeps a file's old contents until all of the new ones are on the disk.
func replace(path string, text []byte, mode os.FileMode) error {
	path, err := filepath.EvalSymlinks(path)
	if err != nil {
		return err
	}
	// A rename would replace even a read-only file.
	old, err := os.OpenFile(path, os.O_WRONLY, 0)
	if err != nil {
		return err
	}
	old.Close()

	draft, err := os.CreateTemp(filepath.Dir(path), ".registry-*")
	if err != nil {
		return err
	}
	_, err = draft.Write(text)
	err = cmp.Or(err, draft.Chmod(mode), draft.Sync(), draft.Close())
	if err == nil {
		err = os.Rename(draft.Name(), path)
	}
	if err != nil {
		os.Remove(draft.Name())
		return fmt.Errorf("%s is unchanged: %w", path, err)
	}
	return nil
}
