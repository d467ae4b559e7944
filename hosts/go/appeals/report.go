package appeals

// A Report is how things stand at the end of a scenario's last day, and how they got there.
type Report struct {
	Waiting      []Waiting // Each open appeal, oldest first.
	Age          *Age      // Nil if nothing is waiting.
	BacklogByDay []int64   // The number of open appeals at the end of each day.
	Sittings     []Sitting // In order of day and judge.
	Events       []Event   // In order.
}

// Age is the backlog's age, in days since filing.
type Age struct {
	Median, Mean float64
	Oldest       int64
}

// A Reason is what an open appeal is waiting for.
type Reason string

const (
	TestCases       Reason = "test cases"
	Notice          Reason = "notice"
	FirstHearingDay Reason = "first hearing day"
	Adjournment     Reason = "adjournment"
	ItsJudge        Reason = "its judge"
	WrittenDecision Reason = "written decision"
	TimeToAppeal    Reason = "time to appeal"
	FurtherAppeal   Reason = "further appeal"
	Rehearing       Reason = "rehearing"
)

// Waiting describes one open appeal.
type Waiting struct {
	Appeal, Age int64
	Reason      Reason
	// The day on which this wait ends, where that's known. For ItsJudge, it's the judge's next
	// sitting day, or nil if the calendar has no more.
	Until *int64
	Judge *int64 // Set once its hearing has begun, or if it's sent back, its rehearing.
	Holds []Hold // Empty unless the reason is TestCases.
}

// A Hold is a question that an appeal is paused behind, and the test case that will decide it.
type Hold struct{ Question, Lead int64 }

// A Sitting is one day of one judge's time.
type Sitting struct {
	Day, Judge, Appeal int64
	IsAdjourned        bool
}

// An EventKind is something that happens to an appeal or a question, other than a sitting.
type EventKind string

const (
	ChosenAsLead     EventKind = "chosen as lead"
	Paused           EventKind = "paused"
	Resumed          EventKind = "resumed"
	Settled          EventKind = "settled"
	DecisionWritten  EventKind = "decision written"
	AppealedFurther  EventKind = "appealed further"
	DecisionFinal    EventKind = "decision final"
	QuestionDecided  EventKind = "question decided"
	QuestionReleased EventKind = "question released"
	SentBack         EventKind = "sent back"
)

// An Event that's about a question as a whole names the appeal that decided it, or else its test
// case.
type Event struct {
	Day      int64
	Kind     EventKind
	Appeal   int64
	Question *int64
}
