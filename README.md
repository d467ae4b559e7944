# Appeals waiting on a test case

This project simulates a tax tribunal, so that its registry can see whether pausing similar appeals
behind one test case would shorten its backlog. It's a library, written in Stet, and a small Go
command that calls it. You supply a *scenario*, which has the appeals, the judges' calendars and the
chances of such things as a settlement. You get back a *report*, which gives the backlog's age, what
each open appeal is waiting for, and the history of the run.

## How the tribunal works
Judges hear appeals on their sitting days, and then write their decisions. The loser may make a
*further appeal* to a higher court, which may *send the case back* to be heard by another judge. An
appeal is open, and so is in the backlog, from its filing until it settles or its decision is final.

Many appeals raise the same legal *question*, and each has to spend hearing days on it until it's
decided. So once enough unheard appeals share a question, they form a *group*, and the registry can
pick one of them as its *test case*. That appeal is heard early, and its outcome decides the question
for all of them. Each question has one of three policies:
- With **no test case**, each appeal argues the question for itself.
- With a **test case**, one is heard early, and the rest keep their places in the queue.
- With a **test case and pause**, the question *holds* the rest until it's decided. If the pause
  reaches the question's `LongestPause` first, the question is *released*. It then holds nobody, and
  its test case goes on.

A test case is replaced if it settles or is *stranded*, which means that it's part heard and its
judge has no sitting day left. A scenario can also make further appeals *bind*, so that the end of
any one decides the questions that it raises. NOTES.md has the finer rules.

## Run a scenario
You need Stet, Go 1.23 or later and a C compiler. From the project's folder, these commands build
the program, invent a tribunal of 10 judges from seed 1, and run it for six years.

```sh
stet build --lib c appeals.stet -o hosts/go/appeals/lib
go build -C hosts/go -o ../../tmp/registry ./registry
tmp/registry invent 10 1 tmp/scenario.json
tmp/registry run tmp/scenario.json tmp/report.json
```
`run` saves the whole report as JSON, and prints a summary of the appeals that are open on the last
day. Those that wait for "test cases" are the paused ones.
```
Open appeals: 412. Age in days: median 146, mean 214, oldest 1005.
waiting for        appeals
adjournment        3
first hearing day  3
further appeal     78
its judge          3
notice             60
test cases         94
time to appeal     78
written decision   93
```
The report can go to a new name, an empty file, an earlier report, a pipe or a device such as
/dev/stdout. `run` refuses to save over any other file.

## Compare the policies
`compare` gives every question each policy in turn, and runs the scenario 20 times under each, with
its own seed and the 19 after it. Each row shows the means of those runs.
- The **average backlog** is the number of open appeals, averaged over all the days of a run.
- The **final backlog** is that number on the last day. The **range** gives its lowest and highest
  values in the 20 runs.
- The **median age** and the **oldest** are the days since filing of the appeals in the final
  backlog. They leave out any runs that end with no backlog, and then say how many runs they cover,
  or show a dash if that's none.
- The **sittings** are the days of judges' time that were used.

```sh
tmp/registry compare tmp/scenario.json
```
```
Means of 20 runs to day 2189, with ages in days:
policy               average backlog  final backlog  (range)      median age  oldest  sittings
no test case         966              1045           (1014-1076)  347         1249    7074
test case            525              359            (321-383)    131         850     6756
test case and pause  474              375            (327-416)    136         1121    5246
```
The last two rows show what the pause itself does. In this invented tribunal, it saves over a fifth
of the sittings and lowers the average backlog, but the final backlog is a little larger, and the
oldest appeal is nine months older.

## Change the scenario
Edit the scenario's JSON to try other figures. hosts/go/appeals/scenario.go describes each field. In
an invented tribunal, further appeals bind (`FurtherAppealsBind`), and each has a chance of 0.25 of
sending its case back (`SendBackChance`), or of 0 if there's only one judge. If you raise `LastDay`
past the end of every judge's calendar, `run` and `compare` warn you on standard error.

Test cases are picked by age unless you give a question a *shortlist*, and invented tribunals have
none. A list such as `"Shortlist": [12, 7]` names appeals that raise the question, numbered from 0.
Each pick takes the first of them that's filed and unheard, and goes by age if there's none. An
appeal is passed over if picking it would make cases wait on one another in a circle. `compare`
keeps the shortlists under every policy.

## Call it from Go
The package is hosts/go/appeals, and its report.go describes what comes back. To try this program,
build the library as above, save the program as hosts/go/example/main.go, and run
`go run -C hosts/go ./example`.

```go
package main

import (
	"fmt"
	"log"

	"tribunal/appeals"
)

func main() {
	appeal := appeals.Appeal{Filed: -100, Questions: []int64{0}, HearingDays: 1, WritingDays: 60}
	report, err := appeals.Run(appeals.Scenario{
		LastDay:   30,
		Procedure: appeals.Procedure{NoticeDays: 42, AdjournmentDays: 28, DaysToAppeal: 56},
		Judges:    []appeals.Judge{{SittingDays: []int32{0, 1, 7, 8}}},
		Questions: []appeals.Question{{Policy: appeals.TestCaseAndPause, GroupSize: 2, ArgumentDays: 2}},
		Appeals:   []appeals.Appeal{appeal, appeal},
	})
	if err != nil {
		log.Fatal(err) // Such as "appeals[1].hearing_days must be at least 1"
	}
	for _, w := range report.Waiting {
		fmt.Printf("appeal %d, %d days old: %s %+v\n", w.Appeal, w.Age, w.Reason, w.Holds)
	}
}
```
It shows that appeal 1 is held by question 0, whose test case, or `Lead`, is appeal 0.
```
appeal 0, 130 days old: written decision []
appeal 1, 130 days old: test cases [{Question:0 Lead:0}]
```
The same scenario always gives the same report, so to see an earlier day, lower `LastDay`.

## Limits
`LastDay` can be from 0 to 36500, which is about a century, and any other is refused before anything
is simulated. The library takes about 0.2 s to run 110,000 appeals and 250 judges over six years.

Shortlists add to that in a tangled backlog, where each pick has to be checked for a circle. Say that
110,000 appeals each raise eight of 10,000 questions and often settle, and each question shortlists
three. The `run` command then takes 4.2 s, against 2.5 s without shortlists, and `compare`, which
spends less of its time on files, takes a minute. A wider tangle costs more: with 30,000 questions,
`run` takes 12 s against 2.7 s.

## What's proved
`stet prove --thorough` proves the following of the library, for every scenario. The rules about a
report are gathered in src/rules.stet.

- **Only a faulty scenario is refused.** The library refuses one if a figure is out of range, an
  appeal raises an unknown question, a shortlist names anything but an appeal that raises its
  question, or the appeals aren't in filing order. It refuses no other.
- **A pause is respected.** A paused appeal doesn't resume or get a sitting until each question that
  holds it is decided, is released, or takes it as its test case. A question is only released on the
  day that its pause reaches its limit, and no waiting appeal is held by a pause that has reached it.
- **Appeals never wait on one another in a circle,** at any point in a run. In a report, they wait
  only for undecided questions, and for those questions' latest test cases, which haven't closed or
  been sent back. Once a day's test cases have been picked, no question waits for a stranded one.
- **Judges are booked properly.** An appeal stays with one judge until it's sent back, and then with
  one other judge. No judge is booked twice on a day, or on a day that isn't in their calendar.
- **A test case starts unheard, and isn't unseated.** No appeal is picked once it has had a sitting,
  and a test case is only replaced if it has settled or is stranded. The count of a question's
  unheard appeals is right, and a pick only finds nobody if none of its group is unheard.
- **The search of a shortlist is exact.** It finds the first appeal on the list that's filed, is
  unheard and wouldn't close a circle. That it's given the question's own shortlist, and that its
  answer becomes the test case, are only tested.
- **A question is decided once at most,** and then gets no other test case. It's only decided on the
  day that its test case's decision becomes final or is sent back or, where further appeals bind, on
  the day that the further appeal ends in a case that raises it.
- **No decision is final early.** It has to be written, and its time to appeal and any further
  appeal have to run. An appeal is only sent back once its further appeal has run its time. After
  that it's never paused, picked as a test case, appealed further or sent back again, and it needs a
  new written decision to become final.
- **A closed appeal stays closed.** Once it has settled or its decision is final, it's never paused,
  resumed, picked as a test case or given a decision. It gets no sitting on that day or a later one.
- **No appeal is lost.** Each one that's filed by the last day is either closed once or listed once
  as waiting, and no other is. The list gives each appeal's remaining holds, and gives "test cases"
  as the reason just when there are some.
- **The history is in order.** Events are listed by day. There's one backlog figure for each day, and
  the last is the length of the waiting list.

These proofs rule out what mustn't happen, and say little about what must. A tribunal that never
paused, heard or sent back anything, or never let a further appeal bind, would satisfy them all.
They end at the report that the library returns, and don't cover any of the Go code. They also cover
only the calls that return. Indexes and arithmetic are checked at run time, as are two lookups in
src/waiting.stet, and `Run` returns an error if such a check fails.

## What's only tested
`stet test --thorough --scripts` runs all of these tests, including those in Go.

- **Things happen when they should.** Worked examples check this, and so does a slow, plain model of
  the tribunal, which has to give the same sittings, events, waiting list and daily backlog on
  invented scenarios. They cover which test case is picked and when, who is paused and who resumes.
  They also cover the timing of notice, hearings, adjournments, settlements, decisions and
  rehearings, a judge's `LastStart`, and what a binding further appeal decides.
- **The report describes the backlog correctly.** The model checks each waiting appeal's reason, date
  and age. Examples check the median, mean and oldest age, and what a refusal says.
- **Appeals come to an end.** In invented scenarios, every appeal that isn't stranded ends if two
  judges keep sitting and starting appeals. One judge will do, except to rehear their own cases. The
  tribunals that `invent` makes can finish every appeal if their judges sit on.
- **Luck follows the chances.** The model takes its luck from the library, so other tests count what
  happens to thousands of appeals. Each chance comes up as often as it says, an appeal's chances are
  independent, and neither appeals nor neighboring seeds share their luck. An appeal has the same
  luck under every policy.
- **Known scenarios keep their figures.** Tests pin the results of several, including one that uses
  no shortlists, binding or sending back. The summary and the table above are checked against the
  command.
- **Go and the library agree.** The whole scenario reaches the library, and the whole report comes
  back. Each cell of `compare` is what twenty direct runs give.
- **The command is careful with files.** A scenario's file is read in full or refused. A save that
  fails, or that would put a report over other work, leaves the old file as it was, apart from one
  odd kind of file that NOTES.md describes. Standard output gets what a pipe would, and the warning
  is given just when it's due.
- **Large runs keep their pace.** A run whose groups never form takes about as long as one with no
  test case, and an idle question's group isn't gone through each day. Shortlists don't triple the
  time of `run` in the tangle of 10,000 questions above, or in smaller ones of six shapes. The times
  in seconds were measured by hand.
