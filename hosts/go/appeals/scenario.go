// Package appeals simulates a tax tribunal's backlog, with or without pausing similar appeals
// behind a test case. Appeals, questions and judges are numbered by their places in a Scenario.
package appeals

// A Scenario is everything that a run depends on. Days are calendar days, counted from day 0.
type Scenario struct {
	Seed      uint64
	LastDay   int32 // The run covers day 0 to the end of this day. From 0 to 36500.
	Procedure Procedure
	Judges    []Judge
	Questions []Question
	Appeals   []Appeal // In the order of filing.
}

// Procedure is the tribunal's time limits, and the weight of a further appeal.
type Procedure struct {
	NoticeDays        int32 // From filing, or the end of a pause, until a hearing can begin.
	AdjournmentDays   int32 // From an adjournment until the hearing can go on. At least 1.
	DaysToAppeal      int32 // From a written decision until it's final or under further appeal.
	FurtherAppealDays int32 // From then until a further appeal is decided.

	// If set, the end of any further appeal decides all of the questions that the appeal raises.
	FurtherAppealsBind bool
}

// A Judge hears one appeal on each sitting day.
type Judge struct {
	SittingDays []int32 // In any order.
	LastStart   *int32  // If set, the judge only finishes part-heard appeals after this day.
}

// A Policy is how the registry handles the appeals that share a question.
type Policy string

const (
	NoTestCase       Policy = "no test case"        // Each appeal argues the question itself.
	TestCase         Policy = "test case"           // One is heard early. The rest keep their places.
	TestCaseAndPause Policy = "test case and pause" // One is heard early. The rest wait for it.
)

// A Question is a point of law that several appeals may raise.
type Question struct {
	Policy       Policy
	GroupSize    int64  // A test case is picked once this many unheard appeals raise it.
	ArgumentDays int32  // The sitting days that it adds to each hearing, until it's decided.
	LongestPause *int32 // If set, its appeals are released after this many days. At least 1.

	// The appeals to pick as its test case, in order of preference. Each has to raise the question.
	// If none is filed and unheard, or each would make cases wait in a circle, the pick is by age.
	Shortlist []int64
}

// An Appeal is one invented case. Each chance is from 0 to 1.
type Appeal struct {
	Filed       int32 // Negative for the existing backlog.
	Questions   []int64
	HearingDays int32 // The sitting days that its facts take. At least 1.
	WritingDays int32 // From the end of its hearing to the written decision. At least 1.

	SettlementChance            float64 // Within a year, if its hearing doesn't end first.
	SettlementChanceAfterRuling float64 // As soon as all of its questions are decided.
	AdjournmentChance           float64 // At each sitting.
	FurtherAppealChance         float64
	SendBackChance              float64 // That its further appeal, if it has one, ends in a rehearing.
}
