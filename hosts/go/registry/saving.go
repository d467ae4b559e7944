package main

import (
	"cmp"
	"encoding/json"
	"errors"
	"fmt"
	"os"
	"path/filepath"
)

// A targetKind is what a name leads to, through any links, which decides how a save treats it.
type targetKind int

const (
	noFile         targetKind = iota
	standardOutput            // Whatever that's sent to, by any of its names.
	regularFile
	stream    // A pipe, or a device such as /dev/null. It keeps nothing that a save could lose.
	otherKind // Such as a folder or a disk.
)

// kindOf returns noFile along with any error.
func kindOf(path string) (targetKind, error) {
	info, err := os.Stat(path)
	switch {
	case errors.Is(err, os.ErrNotExist):
		return noFile, nil
	case err != nil:
		return noFile, err
	case isStandardOutput(info):
		return standardOutput, nil
	case info.Mode().IsRegular():
		return regularFile, nil
	case info.Mode()&(os.ModeNamedPipe|os.ModeCharDevice) != 0:
		return stream, nil
	}
	return otherKind, nil
}

func isStandardOutput(info os.FileInfo) bool {
	output, err := os.Stdout.Stat()
	return err == nil && os.SameFile(info, output)
}

// save writes a value as JSON, over whatever has that name. A report needs reportSaver instead.
func save(path string, value any) error {
	text, err := encode(value)
	if err != nil {
		return err
	}
	return write(path, text)
}

func encode(value any) ([]byte, error) {
	text, err := json.MarshalIndent(value, "", " ")
	return append(text, '\n'), err
}

func write(path string, text []byte) error {
	kind, _ := kindOf(path) // If the name is bad, opening it will say why.
	switch kind {
	case standardOutput:
		// Opening it again by name would start at the top of any file that it's sent to.
		_, err := os.Stdout.Write(text)
		return err
	case stream, otherKind:
		return os.WriteFile(path, text, 0o666) // Only a file can be replaced by a draft.
	}
	return replace(path, text)
}

// replace keeps a file's old contents until all of the new ones are written. A new file is empty
// until then, since half a report would stop the next one from being saved.
func replace(path string, text []byte) error {
	// A rename would replace even a read-only file.
	old, err := os.OpenFile(path, os.O_WRONLY|os.O_CREATE, 0o666)
	if err != nil {
		return err
	}
	info, err := old.Stat()
	old.Close()
	if err != nil {
		return err
	}
	path, err = filepath.EvalSymlinks(path)
	if err != nil {
		return err
	}

	draft, err := os.CreateTemp(filepath.Dir(path), ".registry-*")
	if err != nil {
		return err
	}
	_, err = draft.Write(text)
	err = cmp.Or(err, draft.Chmod(info.Mode()))
	if err == nil && info.Size() > 0 {
		err = draft.Sync() // Otherwise a power cut could lose both the old contents and the new.
	}
	err = cmp.Or(err, draft.Close())
	if err == nil {
		err = os.Rename(draft.Name(), path)
	}
	if err != nil {
		os.Remove(draft.Name())
		return fmt.Errorf("%s is unchanged: %w", path, err)
	}
	return nil
}
