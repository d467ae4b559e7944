# Appeals waiting on a test case

A library that simulates a tax tribunal, to show whether pausing similar appeals behind one test
case shortens its backlog. A Go program gives it appeals, their legal questions, judges' calendars
and chances. It fills hearing days, picks test cases, replaces those that settle, and allows time
for written decisions and further appeals. It returns the backlog's age, what each open appeal is
waiting for, and the history of the run. NOTES.md has the tribunal's detailed rules.

## Try it
You need Stet, Go 1.23 or later and a C compiler.

```sh
stet build --lib c appeals.stet -o hosts/go/appeals/lib
go build -C hosts/go -o ../../tmp/registry ./registry
tmp/registry invent 10 1 tmp/scenario.json          # 10 judges, seed 1
tmp/registry run tmp/scenario.json tmp/report.json  # saves the report, and prints a summary
tmp/registry compare tmp/scenario.json
```
```
Means of 20 runs to day 2189, with ages in days:
policy               average backlog  final backlog  (range)      median age  oldest  sittings
no test case         1023             1162           (1136-1198)  387         1175    7074
test case            516              353            (328-379)    128         673     6691
test case and pause  469              380            (319-430)    137         1038    5101
```
The middle row has test cases but pauses nobody, so the last two rows show what the pause itself
does. In this invented tribunal, it saves a quarter of the sittings and lowers the average backlog,
but the oldest appeal is a year older. Edit the scenario's JSON to try other figures.

## Call it from Go
The package is hosts/go/appeals, where scenario.go and report.go describe each field.

```go
appeal := appeals.Appeal{Filed: -100, Questions: []int64{0}, HearingDays: 1, WritingDays: 60}
report, err := appeals.Run(appeals.Scenario{
	LastDay:   30,
	Procedure: appeals.Procedure{NoticeDays: 42, AdjournmentDays: 28, DaysToAppeal: 56},
	Judges:    []appeals.Judge{{SittingDays: []int32{0, 1, 7, 8}}},
	Questions: []appeals.Question{{Policy: appeals.TestCaseAndPause, GroupSize: 2, ArgumentDays: 2}},
	Appeals:   []appeals.Appeal{appeal, appeal},
})
if err != nil {
	log.Fatal(err) // Such as "appeals[1].hearing_days must be at least 1"
}
for _, w := range report.Waiting {
	fmt.Printf("appeal %d, %d days old: %s %+v\n", w.Appeal, w.Age, w.Reason, w.Holds)
}
```
```
appeal 0, 130 days old: written decision []
appeal 1, 130 days old: test cases [{Question:0 Lead:0}]
```
The same scenario always gives the same report, so to see an earlier day, lower `LastDay`. A run of
110,000 appeals and 250 judges over six years takes about 0.2 s.

## What's proved
These hold for every scenario. The first four are about the docket (src/docket.stet), which is the
record that every sitting and pause goes through.
- A paused appeal is given no sitting. Each hold on it lasts until that question is decided or
  released, unless the appeal settles or becomes that question's test case. No hold outlasts that.
- Cases never wait on one another in a circle.
- A question is only decided by a test case whose decision is final.
- Each appeal that's open in the docket is in the waiting list once, and no closed one is.
- In the sittings that the library returns, no judge is booked twice on a day, and all of an
  appeal's sittings are before one judge.

## What's only tested
- Whatever depends on a date: judges' calendars, notice, adjournments, the time for decisions and
  further appeals, and the day on which a pause is released.
- Filing each appeal, the order of hearings, when a test case is picked or replaced, settlements,
  and that every appeal ends if judges keep sitting.
- The reasons, holds, ages and events in the report, the refusal of bad scenarios, and the Go code.

The tests use worked examples, a check of the rules on invented scenarios, and a slow, plain model.
Indexes and arithmetic are checked at run time, and `Run` returns an error if such a check fails.
