# Notes

## Open questions
- Should `run` refuse a file that has only a report's fields, but leaves some out and repeats as
  many others? One is `{"Age":null,"Age":null,"Waiting":[],"Sittings":[],"Events":[]}`. By rule 9
  and "The registry's files" it should, but today it takes that for a report and replaces it, since
  it only counts the fields. This was found in a tidying that was to change no behavior.

## Rules that must always hold
1. A paused appeal resumes only when all the questions holding it are decided or released.
2. Cases never wait on one another in a circle.
3. Each hearing stays with the judge who began it. A case that's sent back is never reheard by the
   judge who first heard it.
4. No judge is booked twice on a day, or on a day that isn't in their calendar.
5. Whatever any shortlist says, an appeal that has had a sitting is never picked as a test case, and
   a test case is replaced only if it has settled or is stranded. A question is decided once at
   most: by its test case's final decision or sending back, or, where further appeals bind, by the
   end of one that raises it.
6. No appeal is lost: each one that's filed is either closed or reported as waiting, with the reason.
7. An appeal that has settled or been finally decided stays closed. It takes no more sitting days,
   and is never picked as a test case, even from a shortlist.
8. On no day are appeals still paused behind a stranded test case once that day's test cases have
   been picked.
9. Saving a report never destroys anything but an earlier report.

## Other rules
README.md explains the terms, and gives the rules that aren't repeated here.

**Days and hearings**
- A day goes in this order: filings; settlements and decisions, oldest appeal first; test cases and
  releases, in order of question; and then sittings, in order of judge.
- An appeal that's listed earlier counts as older. The existing backlog starts unheard, and its
  notice runs from its filing.
- A judge goes on with a part-heard appeal that isn't adjourned before starting another. Among
  either kind, test cases come first, and then the oldest.
- A hearing or a rehearing takes the appeal's own days, plus the argument days of each of its
  questions that's undecided when it begins. Writing a decision takes no sitting days.
- An adjournment uses up the sitting. It ties the appeal to that judge, even on its first day.
- A calendar day or an appeal's question that's listed twice counts once.

**Stranding**
- A part-heard appeal is first stranded on the day after its judge's last sitting day, even if it's
  adjourned. The whole calendar counts, including days after the run's last day, so a long absence
  strands nobody. `longest_pause` is there for that.
- One whose hearing has ended isn't stranded, and its decision is written as usual.
- A stranded appeal stays open and with its judge, and may still settle. It's reported as waiting
  for its judge with no date, once any adjournment has run. To retire a judge without stranding
  appeals, set `last_start` well before the calendar's end.

**Test cases**
- Only unheard appeals count toward a group or are paused. That leaves out any that's stranded or
  has been sent back.
- A pick by age takes the oldest appeal that no other question holds, or if they're all held, the
  oldest. A replacement is picked in the same way as the first test case, shortlist and all.
- Picking an appeal would close a circle if it waits, directly or through other test cases, on one
  that the question holds. That goes by the holds at that moment, even one that's released later
  that day. The next in order is picked instead, and there always is one. The report doesn't mark an
  appeal that's passed over.
- A paused appeal that's picked is let go by that one question, and stays paused behind any others.
- An appeal that's already a test case is never paused behind a further question. It may lead
  several, and only decides those that it leads, unless its further appeal binds.
- An appeal that's filed during a pause is paused at once. One that resumes gets fresh notice, and
  keeps its age and its priority.
- A test case that settles or is stranded is replaced that day, for each question that it leads,
  however small the group, and whether or not that's paused. It then leads nothing. If nobody is
  left, the question waits for a new group, which may be paused afresh.
- Replacing a test case doesn't restart `longest_pause`, or pause a released group again.

**Shortlists**
- A shortlist doesn't change when a test case is picked, and nobody waits for a shortlisted appeal
  to be filed. Until it's picked, such an appeal is like any other.
- An appeal may be on several shortlists. One that's on a shortlist twice counts at its first place.
- A shortlist is checked whatever the policy. It may name an appeal that's filed after the last day.

**Further appeals**
- A further appeal delays a ruling, and can't be settled. An appeal has one at most.
- Where further appeals bind, the end of one decides the appeal's undecided questions that day, in
  order of question and under every policy. The event names that appeal, and all that follows a test
  case's ruling follows this one.
- A test case that's overtaken by such a ruling isn't replaced. It keeps its priority, its other
  questions and any other holds, is never paused behind a further question, and may settle on the
  ruling.

**Sending back**
- An appeal's send-back chance is that its further appeal, if it has one, ends in a rehearing. A
  "sent back" event then takes the place of "decision final", and decides the same questions.
- It keeps its age, gets fresh notice, and then takes its turn by age. Having been a test case gives
  it no priority, even once it's part heard again.
- Its first judge takes the next appeal instead, and it waits for as long as no other judge will
  start it. A rehearing counts as a start for `last_start`.
- A rehearing may be adjourned or stranded. Its decision is written as usual, and is final once the
  time to appeal has run.
- It's reported as waiting for "notice", and then for a "rehearing" with no date. It has no judge
  until the rehearing begins.

**Chances**
- An appeal may settle until its hearing ends, even while it's paused. It's as likely to on each day
  from its filing, or from day 0, so with a yearly chance of 1 it settles on the first of them.
- It has one more chance to settle when the last of its questions is decided, or at its filing if
  they all are already. That applies whether or not it was paused.
- One that's sent back may settle until its rehearing ends, as if filed on the day it was sent back,
  but only after it has decided that day's questions. Its yearly chance starts afresh. Its chance
  after a ruling comes only once in its life. If it couldn't settle when its last question was
  decided, it hasn't spent that chance, and gets it on the day that it's sent back.
- An appeal's luck comes from the seed and its number. Whether it's sent back, when it would then
  settle, and which sittings of its rehearing are adjourned don't depend on its other luck, or on
  how long its first hearing took.

**The registry's files**
- A scenario is refused if it has an unknown or repeated field, a null in a list, or anything after
  its closing brace. A field that's left out or null is 0, off, empty or unset.
- A file counts as an earlier report if it has each of a report's fields, in any layout, and nothing
  more. When `run` refuses to save over something else, even through a link, it fails, names it,
  says "the report needs another name" and prints no summary. `invent` replaces any file.
- What `run` or `invent` saves to standard output arrives as it would through a pipe, and replaces
  nothing. That goes for any name of the file that the output is sent to, not just /dev/stdout.
- A save that fails leaves the earlier file as it was, or an empty one if there was none.

**The registry's warning**
- The warning that the calendars have ended is written once, after any figures: "warning: no judge
  sits after day 2248, but the run goes on to day 3650". If no calendar has a day from 0 on, it's
  "warning: no judge ever sits".
- That goes by the calendars alone, whatever `last_start` says. It changes neither the other output
  nor the exit status. A refused scenario gets no warning, but a run whose save fails does.
