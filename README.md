# Appeals waiting on a test case

A library that simulates a tax tribunal, to show whether pausing similar appeals behind one test
case shortens its backlog. A Go program gives it appeals, their legal questions, judges' calendars
and chances. It fills hearing days, picks test cases, replaces those that settle or are stranded by
the end of their judge's calendar, and allows time for written decisions and further appeals. A
further appeal can settle the law for every case, and can send its own back to another judge. The
library returns the backlog's age, what each open appeal is waiting for, and the history of the run.
The registry can shortlist each question's test cases, or leave them to be picked by age. NOTES.md
has the tribunal's detailed rules.

## Try it
You need Stet, Go 1.23 or later and a C compiler.

```sh
stet build --lib c appeals.stet -o hosts/go/appeals/lib
go build -C hosts/go -o ../../tmp/registry ./registry
tmp/registry invent 10 1 tmp/scenario.json          # 10 judges, seed 1
tmp/registry run tmp/scenario.json tmp/report.json  # saves the report, and prints a summary
tmp/registry compare tmp/scenario.json
```
```
Means of 20 runs to day 2189, with ages in days:
policy               average backlog  final backlog  (range)      median age  oldest  sittings
no test case         966              1045           (1014-1076)  347         1249    7074
test case            525              359            (321-383)    131         850     6756
test case and pause  474              375            (327-416)    136         1121    5246
```
The middle row has test cases but pauses nobody, so the last two rows show what the pause itself
does. In this invented tribunal, it saves over a fifth of the sittings and lowers the average
backlog, but the final backlog is a little larger, and the oldest appeal is nine months older.
Further appeals bind there, and a quarter of them send the case back. Edit the scenario's JSON to
try other figures, such as `FurtherAppealsBind` and each appeal's `SendBackChance`.

To try your own choice of test cases, give a question a list such as `"Shortlist": [12, 7]`, of
appeals that raise it, numbered from 0. Each pick takes the first of them that's filed and unheard,
and goes by age if there's none. An appeal is passed over if picking it would make cases wait on one
another in a circle. `compare` keeps the shortlists, and invented tribunals have none.

`run` saves its report to a new name, an empty file, an earlier report or /dev/stdout, and refuses
any other file. If you raise `LastDay` past the end of every judge's calendar, `run` and `compare`
warn you on standard error.

## Call it from Go
The package is hosts/go/appeals, where scenario.go and report.go describe each field.

```go
appeal := appeals.Appeal{Filed: -100, Questions: []int64{0}, HearingDays: 1, WritingDays: 60}
report, err := appeals.Run(appeals.Scenario{
	LastDay:   30,
	Procedure: appeals.Procedure{NoticeDays: 42, AdjournmentDays: 28, DaysToAppeal: 56},
	Judges:    []appeals.Judge{{SittingDays: []int32{0, 1, 7, 8}}},
	Questions: []appeals.Question{{Policy: appeals.TestCaseAndPause, GroupSize: 2, ArgumentDays: 2}},
	Appeals:   []appeals.Appeal{appeal, appeal},
})
if err != nil {
	log.Fatal(err) // Such as "appeals[1].hearing_days must be at least 1"
}
for _, w := range report.Waiting {
	fmt.Printf("appeal %d, %d days old: %s %+v\n", w.Appeal, w.Age, w.Reason, w.Holds)
}
```
```
appeal 0, 130 days old: written decision []
appeal 1, 130 days old: test cases [{Question:0 Lead:0}]
```
The same scenario always gives the same report, so to see an earlier day, lower `LastDay`. It can be
from 0 to 36500, which is about a century, and any other is refused before anything is simulated. A
run of 110,000 appeals and 250 judges over six years takes about 0.2 s.

Shortlists add to that in a tangled backlog, where each pick has to be checked for a circle. Say that
110,000 appeals each raise eight of 10,000 questions and often settle, and each question shortlists
three. The `run` command then takes 4.2 s, against 2.5 s without shortlists, and `compare`, which
spends less of its time on files, takes a minute. A wider tangle costs more: with 30,000 questions,
`run` takes 12 s against 2.7 s.

## What's proved
`run` refuses a scenario if a figure is out of range, an appeal raises an unknown question, a
shortlist names anything but an appeal that raises its question, or the appeals aren't in filing
order. It refuses no other.

These hold of every report. They're stated in src/rules.stet, and the first eight are numbered as in
NOTES.md. An appeal is *stranded* when it's part heard and its judge has no sitting day left.
1. A paused appeal doesn't resume or get a sitting until each question that holds it is decided, is
   released, or takes it as its test case. A question is only released on the day that its pause
   reaches `longest_pause`, and no waiting appeal is held by a pause that has reached its limit.
2. The waiting appeals never wait on one another in a circle. They wait only for undecided
   questions, and for those questions' latest test cases, which haven't closed or been sent back.
3. An appeal stays with one judge until it's sent back, and then with one other judge.
4. No judge is booked twice on a day, or on a day that isn't in their calendar.
5. A test case is only replaced if it has settled or is stranded. A question is decided once at
   most, and then gets no other test case. It's only decided on the day that its test case's
   decision becomes final or is sent back or, where further appeals bind, on the day that the
   further appeal ends in a case that raises it.
6. No appeal is lost. Each one that's filed by the last day is either closed once or listed once as
   waiting, and no other is. The list gives each appeal's remaining holds, and gives "test cases" as
   the reason just when there are some. The last day's backlog is the length of the list.
7. Once an appeal has settled or its decision is final, it's never paused, resumed, picked as a test
   case or given a decision. It gets no sitting on that day or any later one.
8. No waiting appeal is held by a stranded test case.

Also:
- No appeal is picked as a test case once it has had a sitting. That is part of rule 5.
- No decision is final until it's written, and its time to appeal and any further appeal have run.
- An appeal is only sent back once its further appeal has run its time. After that it's never
  paused, picked as a test case, appealed further or sent back again, and it needs a new written
  decision to become final.
- The events are in order of day, and there's one backlog figure for each day, so at most 36,501.

Four things are proved of the whole run, beyond what its report shows:
- There's no circle at any moment.
- Once a day's test cases have been picked, no question waits for a stranded one.
- A pick only finds nobody if none of the question's appeals is unheard.
- The count that's kept of each question's unheard appeals is right.

That a question's test case comes from its shortlist is only partly proved. Given a shortlist, the
search for a test case is proved to find the first appeal on it that's filed, is unheard and
wouldn't close a circle. That the search is given the question's shortlist, and that its answer
becomes the test case, are only tested.

## Where the proofs stop
- They rule out what mustn't happen, and say little about what must. A tribunal that never paused or
  heard anything would keep all of those rules, and so would one that never sent a case back or let a
  further appeal bind.
- They end at the report that `run` returns, and don't cover the Go code that copies it.
- They cover the calls that return. Indexes and arithmetic are checked at run time, as are two
  lookups in src/waiting.stet, and `Run` returns an error if such a check fails.

## What's only tested
- **By worked examples, and a slow, plain model** that has to give the same sittings, events,
  waiting list and daily backlog on invented scenarios: when a test case is picked, that the pick
  goes by that question's shortlist, which appeal is picked by age, who is paused, that an appeal
  resumes once it's free, the order and length of hearings, notice, adjournments, `last_start`,
  writing time, settlements, that a decision isn't late, that a binding further appeal decides all
  of its undecided questions, that an appeal is sent back when its luck says so, a rehearing's turn
  and length, and the other reasons, dates and ages in the waiting list.
- **By counting over thousands of appeals,** since the model takes its luck from the library: that
  each chance comes up as often as it says, that an appeal's chances are independent, and that
  appeals and neighboring seeds don't share their luck. That includes the luck of being sent back.
- **By examples and invented scenarios:** that an appeal has the same luck under every policy, that
  every appeal that isn't stranded ends if two judges keep sitting and starting appeals (one will
  do, except for the rehearings of that judge's own cases), the backlog's median, mean and oldest
  age, and what a refusal says.
- **By figures kept from before** further appeals could bind or send a case back: that a scenario
  which uses neither still gives them. Its speed was only measured by hand. The
  same goes for shortlists: the table above is from before they existed, and without them
  the model never has to pass an appeal over.
- **In Go:** that the scenario, with its seed, chances and shortlists, reaches the library and the
  report comes back, and that each cell of `compare` is what twenty direct runs give. The table
  above is checked against the command. Also that a scenario's file is read in full or refused, that
  a save which fails, or would put a report over anything but a report, leaves the old file as it was
  (rule 9), that standard output gets what a pipe would, when the warning is given, and that an
  invented tribunal can finish every appeal.
- **By timing, in Go:** that a run whose groups never form takes about as long as with no test case,
  that an idle question's group isn't gone through each day, and that shortlists don't triple the
  time of `run`, in the tangle of 10,000 questions above and in smaller ones of six shapes.
