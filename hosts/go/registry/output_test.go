//go:build unix

package main

import (
	"io"
	"os"
	"path/filepath"
	"testing"
)

func mustLaunch(t *testing.T, out io.Writer, args ...string) {
	t.Helper()
	if complaints, err := launch(out, args...); err != nil || complaints != "" {
		t.Errorf("%v gave %v: %s", args, err, complaints)
	}
}

// logHolding returns a file that holds this text, opened as a shell would for > or >>.
func logHolding(t *testing.T, text string, flag int) *os.File {
	t.Helper()
	path := filepath.Join(t.TempDir(), "log")
	must(t, os.WriteFile(path, []byte(text), 0o666))
	log, err := os.OpenFile(path, os.O_RDWR|flag, 0)
	must(t, err)
	t.Cleanup(func() { log.Close() })
	return log
}

func TestSavingToStandardOutputKeepsALog(t *testing.T) {
	scenario, report, summary := savedRun(t, invent(1, 10))
	invented, _, _ := savedRun(t, invent(1, 2))
	for _, c := range []struct {
		args []string
		flag int
		want string
	}{
		{[]string{"run", scenario, "/dev/stdout"}, os.O_APPEND, "earlier\n" + report + summary},
		{[]string{"run", scenario, "/dev/stdout"}, os.O_TRUNC, report + summary},
		{[]string{"invent", "2", "1", "/dev/stdout"}, os.O_APPEND, "earlier\n" + contents(t, invented)},
	} {
		log := logHolding(t, "earlier\n", c.flag)
		mustLaunch(t, log, c.args...)
		if contents(t, log.Name()) != c.want {
			t.Errorf("%v left the wrong text in the log", c.args)
		}
	}
}
