//go:build unix

package main

import (
	"io"
	"os"
	"strings"
	"syscall"
	"testing"
)

// logHolding returns a file that holds this text, opened as a shell would for > or >>.
func logHolding(t *testing.T, text string, flag int) *os.File {
	t.Helper()
	path := fileHolding(t, text)
	log, err := os.OpenFile(path, os.O_RDWR|flag, 0)
	must(t, err)
	t.Cleanup(func() { log.Close() })
	return log
}

func TestSavingToStandardOutputKeepsALog(t *testing.T) {
	scenario, report, summary := savedRun(t, invent(1, 10))
	invented := savedScenario(t, invent(1, 2))
	for _, c := range []struct {
		args []string
		flag int
		want string
	}{
		{[]string{"run", scenario, "/dev/stdout"}, os.O_APPEND, "earlier\n" + report + summary},
		{[]string{"run", scenario, "/dev/stdout"}, os.O_TRUNC, report + summary},
		{[]string{"invent", "2", "1", "/dev/stdout"}, os.O_APPEND, "earlier\n" + contents(t, invented)},
	} {
		log := logHolding(t, "earlier\n", c.flag)
		mustLaunch(t, log, c.args...)
		if contents(t, log.Name()) != c.want {
			t.Errorf("%v left the wrong text in the log", c.args)
		}
	}
}

// Tries each command that saves, with each name for standard output and each place to send that.
func TestStandardOutputGetsWhatAPipeDoes(t *testing.T) {
	scenario, report, _ := savedRun(t, threeAppeals())
	link := newPath(t, "link")
	must(t, os.Symlink("/dev/stdout", link))
	for _, verb := range [][]string{{"run", scenario}, {"invent", "1", "1"}} {
		for _, name := range []string{"/dev/stdout", "/dev/fd/1", link} {
			args := append(verb, name)
			var piped strings.Builder
			mustLaunch(t, &piped, args...)

			for _, earlier := range []string{"", "earlier\n", report} {
				for _, flag := range []int{os.O_APPEND, 0} {
					for _, isDeleted := range []bool{false, true} {
						log := logHolding(t, "", flag)
						if isDeleted {
							must(t, os.Remove(log.Name()))
						}
						log.WriteString(earlier)
						mustLaunch(t, log, args...)
						log.WriteString("later\n")
						text, err := io.ReadAll(io.NewSectionReader(log, 0, 1<<30))
						if err != nil || string(text) != earlier+piped.String()+"later\n" {
							t.Errorf("%v gave a file that held %.20q the wrong text", args, earlier)
						}
					}
				}
			}

			if throughSocket(t, args) != piped.String() {
				t.Errorf("%v gave a socket the wrong text", args)
			}
		}
	}
}

func throughSocket(t *testing.T, args []string) string {
	t.Helper()
	ends, err := syscall.Socketpair(syscall.AF_UNIX, syscall.SOCK_STREAM, 0)
	must(t, err)
	near, far := os.NewFile(uintptr(ends[0]), "near"), os.NewFile(uintptr(ends[1]), "far")
	defer near.Close()
	go func() {
		defer far.Close()
		mustLaunch(t, far, args...)
	}()
	text, err := io.ReadAll(near)
	must(t, err)
	return string(text)
}

func TestLogIsStandardOutputByItsOwnNameToo(t *testing.T) {
	scenario, report, summary := savedRun(t, invent(1, 10))
	log := logHolding(t, "earlier\n", os.O_APPEND)
	mustLaunch(t, log, "run", scenario, log.Name())
	if contents(t, log.Name()) != "earlier\n"+report+summary {
		t.Error("the log has the wrong text")
	}
}

func TestReportCanBeThrownAway(t *testing.T) {
	scenario := savedScenario(t, invent(1, 10))
	var out strings.Builder
	mustLaunch(t, &out, "run", scenario, "/dev/null")
	if !strings.HasPrefix(out.String(), "Open appeals: 412. Age in days: median 146, mean 214, oldest 1005.\n") {
		t.Errorf("got\n%s", out.String())
	}
}

func TestNamedPipeGetsTheReportAndStaysAPipe(t *testing.T) {
	scenario, report, summary := savedRun(t, invent(1, 10))
	pipe := newPath(t, "pipe")
	must(t, syscall.Mkfifo(pipe, 0o666))
	received := make(chan string, 1)
	go func() {
		text, _ := os.ReadFile(pipe) // A failure shows as the wrong text.
		received <- string(text)
	}()

	var out strings.Builder
	must(t, command(&out, []string{"run", scenario, pipe}))
	info, err := os.Lstat(pipe)
	must(t, err)
	if info.Mode().Type() != os.ModeNamedPipe {
		t.Fatalf("the pipe's mode is now %v", info.Mode())
	}
	if <-received != report || out.String() != summary {
		t.Error("the report or the summary is wrong")
	}
}
