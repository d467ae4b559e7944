//go:build unix

// Runs the command as a program of its own, by starting the test binary again.

package main

import (
	"fmt"
	"io"
	"os"
	"os/exec"
	"strconv"
	"strings"
	"syscall"
	"testing"
)

// These environment variables tell the test binary to be the command, and how much it may write.
const (
	beRegistry  = "TEST_AS_REGISTRY"
	roomInBytes = "TEST_ROOM"
)

func TestMain(m *testing.M) {
	if os.Getenv(beRegistry) == "" {
		m.Run()
		return
	}
	if room, err := strconv.ParseUint(os.Getenv(roomInBytes), 10, 64); err == nil {
		if err := syscall.Setrlimit(syscall.RLIMIT_FSIZE, &syscall.Rlimit{Cur: room, Max: room}); err != nil {
			panic(err)
		}
	}
	main()
}

// launch runs the command, and returns what it wrote to standard error.
func launch(out io.Writer, args ...string) (string, error) {
	var complaints strings.Builder
	program := exec.Command(os.Args[0], args...)
	program.Env = append(os.Environ(), beRegistry+"=1")
	program.Stdout, program.Stderr = out, &complaints
	err := program.Run()
	return complaints.String(), err
}

func mustLaunch(t *testing.T, out io.Writer, args ...string) {
	t.Helper()
	if complaints, err := launch(out, args...); err != nil || complaints != "" {
		t.Errorf("%v gave %v: %s", args, err, complaints)
	}
}

// withRoom runs a command that can't write a file beyond this many bytes, as on a full disk.
func withRoom(t *testing.T, room uint64, args ...string) error {
	t.Helper()
	t.Setenv(roomInBytes, fmt.Sprint(room))
	_, err := launch(io.Discard, args...)
	return err
}
