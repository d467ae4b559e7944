# Notes

## Open questions
- **May a paused appeal replace a test case that settles?** Read strictly, it can't resume, since
  its question is neither decided nor released, and then nobody could replace the test case. So
  being chosen releases that one appeal from that one question. Any other question still holds it.
- **What releases a question?** The spec doesn't say. Here it's a time limit on the pause, which the
  scenario may give for each question. The test case goes on after the release.
- **When does an appeal leave the backlog?** Here it's when it settles or its decision is final, so
  the backlog includes appeals that are in their time to appeal or under further appeal.

## Rules that must always hold
1. A paused appeal resumes only when all the questions holding it are decided or released.
2. Cases never wait on one another in a circle.
3. A partly heard case stays with its judge.
4. No judge is booked twice on a day, or on a day that isn't in their calendar.
5. A question isn't decided until its test case's decision is written and can't be appealed further.
6. No appeal is lost: each one that's filed is either closed or reported as waiting, with the reason.
