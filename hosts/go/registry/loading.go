package main

import (
	"bytes"
	"encoding/json"
	"errors"
	"fmt"
	"io"
	"os"
	"slices"
	"strings"

	"tribunal/appeals"
)

// load reads a scenario. People edit these by hand, so it refuses whatever Go's decoder would skip
// or guess at, which would quietly change the answer.
func load(path string) (appeals.Scenario, error) {
	var scenario appeals.Scenario
	text, err := os.ReadFile(path)
	if err != nil {
		return scenario, err
	}

	decoder := json.NewDecoder(bytes.NewReader(text))
	decoder.DisallowUnknownFields()
	if err := decoder.Decode(&scenario); err != nil {
		return scenario, fmt.Errorf("%s: %w", path, err)
	}

	tokens := json.NewDecoder(bytes.NewReader(text))
	if err := checkDocument(tokens); err != nil {
		line := 1 + bytes.Count(text[:tokens.InputOffset()], []byte("\n"))
		return scenario, fmt.Errorf("%s: line %d: %w", path, line, err)
	}
	return scenario, nil
}

func checkDocument(tokens *json.Decoder) error {
	if err := checkValue(tokens, false); err != nil {
		return err
	}
	if _, err := tokens.Token(); err != io.EOF {
		return errors.New("there's more after the scenario's closing brace")
	}
	return nil
}

// checkValue reads one value, and refuses a repeated field or a null item anywhere inside it.
func checkValue(tokens *json.Decoder, isInList bool) error {
	first, err := tokens.Token()
	if err != nil {
		return err
	}
	if first == nil && isInList {
		return errors.New("a list can't hold null")
	}
	isList, isObject := first == json.Delim('['), first == json.Delim('{')
	if !isList && !isObject {
		return nil
	}

	var fields []string
	for tokens.More() {
		if isObject {
			key, err := tokens.Token()
			if err != nil {
				return err
			}
			// The decoder ignores a field's case.
			field := key.(string)
			if slices.ContainsFunc(fields, func(seen string) bool { return strings.EqualFold(seen, field) }) {
				return fmt.Errorf("%s is given twice", field)
			}
			fields = append(fields, field)
		}
		if err := checkValue(tokens, isList); err != nil {
			return err
		}
	}
	_, err = tokens.Token() // The closing bracket.
	return err
}
