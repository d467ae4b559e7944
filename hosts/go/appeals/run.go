package appeals

// #cgo LDFLAGS: ${SRCDIR}/lib/libappeals.a -lm
// #include <stdlib.h>
// #include "lib/appeals.h"
import "C"

import (
	_ "embed"
	"errors"
	"fmt"
	"runtime"
	"unsafe"
)

// Embedding the archive makes Go's build cache notice when the library is rebuilt.
//
//go:embed lib/libappeals.a
var _ string

// Run simulates a scenario. It returns an error if the scenario is invalid. The same scenario
// always gives the same report, and any number of goroutines may call Run at once.
func Run(scenario Scenario) (Report, error) {
	var pins runtime.Pinner
	defer pins.Unpin()
	input, err := lendScenario(&pins, scenario)
	if err != nil {
		return Report{}, err
	}

	// The reason why a call stopped is kept by its thread.
	runtime.LockOSThread()
	defer runtime.UnlockOSThread()

	// All that the library allocates, including its result, is freed with this heap.
	heap := (*C.appeals_Heap)(C.calloc(1, C.sizeof_appeals_Heap))
	if heap == nil {
		return Report{}, errors.New("out of memory")
	}
	defer C.free(unsafe.Pointer(heap))
	defer C.appeals_free_heap(heap)

	var result C.appeals_ReportOrProblem
	if C.appeals_try_run(heap, &input, &result) != C.appeals_RETURNED {
		return Report{}, whyStopped()
	}
	if result.kind != C.appeals_ReportOrProblem_ok {
		return Report{}, describe(heap, (*C.appeals_Problem)(unsafe.Pointer(&result.anon0)))
	}
	return copyReport((*C.appeals_Report)(unsafe.Pointer(&result.anon0))), nil
}

func whyStopped() error { return errors.New(C.GoString(C.appeals_stopped())) }

func describe(heap *C.appeals_Heap, problem *C.appeals_Problem) error {
	var text C.appeals_Text
	if C.appeals_try_describe(heap, problem, &text) != C.appeals_RETURNED {
		return whyStopped()
	}
	return errors.New(C.GoStringN(text.data, C.int(text.size)))
}

var policies = map[Policy]C.appeals_Policy{
	NoTestCase:       C.appeals_Policy_no_test_case,
	TestCase:         C.appeals_Policy_test_case,
	TestCaseAndPause: C.appeals_Policy_test_case_and_pause,
}

// lend pins a slice, so that the library can read it in place.
func lend[T any](pins *runtime.Pinner, items []T) (*T, C.size_t) {
	if len(items) == 0 {
		return nil, 0
	}
	pins.Pin(&items[0])
	return &items[0], C.size_t(len(items))
}

func optionalDays(days *int32) C.appeals_I32OrNone {
	if days == nil {
		return C.appeals_I32OrNone{}
	}
	return C.appeals_I32OrNone{is_some: true, value: C.int32_t(*days)}
}

func lendScenario(pins *runtime.Pinner, s Scenario) (C.appeals_Scenario, error) {
	questions := make([]C.appeals_Question, len(s.Questions))
	for i, q := range s.Questions {
		policy, isKnown := policies[q.Policy]
		if !isKnown {
			return C.appeals_Scenario{}, fmt.Errorf("questions[%d].policy must be a known policy, not %q", i, q.Policy)
		}
		shortlist, count := lend(pins, q.Shortlist)
		questions[i] = C.appeals_Question{
			policy:        policy,
			group_size:    C.int64_t(q.GroupSize),
			argument_days: C.int32_t(q.ArgumentDays),
			longest_pause: optionalDays(q.LongestPause),
			shortlist:     C.appeals_IntList{data: (*C.int64_t)(shortlist), size: count},
		}
	}

	judges := make([]C.appeals_Judge, len(s.Judges))
	for i, j := range s.Judges {
		days, count := lend(pins, j.SittingDays)
		judges[i] = C.appeals_Judge{
			sitting_days: C.appeals_I32List{data: (*C.int32_t)(days), size: count},
			last_start:   optionalDays(j.LastStart),
		}
	}

	appeals := make([]C.appeals_Appeal, len(s.Appeals))
	for i, a := range s.Appeals {
		raised, count := lend(pins, a.Questions)
		appeals[i] = C.appeals_Appeal{
			filed:                          C.int32_t(a.Filed),
			questions:                      C.appeals_IntList{data: (*C.int64_t)(raised), size: count},
			hearing_days:                   C.int32_t(a.HearingDays),
			writing_days:                   C.int32_t(a.WritingDays),
			settlement_chance:              C.double(a.SettlementChance),
			settlement_chance_after_ruling: C.double(a.SettlementChanceAfterRuling),
			adjournment_chance:             C.double(a.AdjournmentChance),
			further_appeal_chance:          C.double(a.FurtherAppealChance),
			send_back_chance:               C.double(a.SendBackChance),
		}
	}

	lent := C.appeals_Scenario{
		seed:     C.uint64_t(s.Seed),
		last_day: C.int32_t(s.LastDay),
		procedure: C.appeals_Procedure{
			notice_days:          C.int32_t(s.Procedure.NoticeDays),
			adjournment_days:     C.int32_t(s.Procedure.AdjournmentDays),
			days_to_appeal:       C.int32_t(s.Procedure.DaysToAppeal),
			further_appeal_days:  C.int32_t(s.Procedure.FurtherAppealDays),
			further_appeals_bind: C.bool(s.Procedure.FurtherAppealsBind),
		},
	}
	lent.questions.data, lent.questions.size = lend(pins, questions)
	lent.judges.data, lent.judges.size = lend(pins, judges)
	lent.appeals.data, lent.appeals.size = lend(pins, appeals)
	return lent, nil
}

var reasons = [...]Reason{
	C.appeals_Reason_test_cases:        TestCases,
	C.appeals_Reason_notice:            Notice,
	C.appeals_Reason_first_hearing_day: FirstHearingDay,
	C.appeals_Reason_adjournment:       Adjournment,
	C.appeals_Reason_its_judge:         ItsJudge,
	C.appeals_Reason_written_decision:  WrittenDecision,
	C.appeals_Reason_time_to_appeal:    TimeToAppeal,
	C.appeals_Reason_further_appeal:    FurtherAppeal,
	C.appeals_Reason_rehearing:         Rehearing,
}

var eventKinds = [...]EventKind{
	C.appeals_EventKind_chosen_as_lead:    ChosenAsLead,
	C.appeals_EventKind_paused:            Paused,
	C.appeals_EventKind_resumed:           Resumed,
	C.appeals_EventKind_settled:           Settled,
	C.appeals_EventKind_decision_written:  DecisionWritten,
	C.appeals_EventKind_appealed_further:  AppealedFurther,
	C.appeals_EventKind_decision_final:    DecisionFinal,
	C.appeals_EventKind_question_decided:  QuestionDecided,
	C.appeals_EventKind_question_released: QuestionReleased,
	C.appeals_EventKind_sent_back:         SentBack,
}

// copyList copies one of the library's lists into Go's memory.
func copyList[From, To any](data *From, size C.size_t, convert func(From) To) []To {
	items := make([]To, size)
	for i, item := range unsafe.Slice(data, size) {
		items[i] = convert(item)
	}
	return items
}

func copyOptional(number C.appeals_IntOrNone) *int64 {
	if !number.is_some {
		return nil
	}
	value := int64(number.value)
	return &value
}

func copyWaiting(w C.appeals_Waiting) Waiting {
	return Waiting{
		Appeal: int64(w.appeal),
		Age:    int64(w.age),
		Reason: reasons[w.reason],
		Until:  copyOptional(w.until),
		Judge:  copyOptional(w.judge),
		Holds: copyList(w.holds.data, w.holds.size, func(h C.appeals_Hold) Hold {
			return Hold{Question: int64(h.question), Lead: int64(h.lead)}
		}),
	}
}

func copyReport(r *C.appeals_Report) Report {
	report := Report{
		Waiting: copyList(r.waiting.data, r.waiting.size, copyWaiting),
		BacklogByDay: copyList(r.backlog_by_day.data, r.backlog_by_day.size, func(n C.int64_t) int64 {
			return int64(n)
		}),
		Sittings: copyList(r.sittings.data, r.sittings.size, func(s C.appeals_Sitting) Sitting {
			return Sitting{int64(s.day), int64(s.judge), int64(s.appeal), bool(s.is_adjourned)}
		}),
		Events: copyList(r.events.data, r.events.size, func(e C.appeals_Event) Event {
			return Event{int64(e.day), eventKinds[e.kind], int64(e.appeal), copyOptional(e.question)}
		}),
	}
	if age := r.age.value; r.age.is_some {
		report.Age = &Age{Median: float64(age.median), Mean: float64(age.mean), Oldest: int64(age.oldest)}
	}
	return report
}
