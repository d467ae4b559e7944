# Reviews
The bugs below have been fixed, and the owner has decided each point. NOTES.md has the rules.

## 2027-01-09, of ed85f3c
No wrong answer or panic was found. There's one bug, which is about speed.

### What was tried
- 100,000 small random scenarios, through Go's `Run`, against a new model of NOTES.md's rules. They
  had tangled shortlists, ties, stranding, releases, binding rulings, rehearings, untidy calendars
  and the extreme 32-bit days. Each report matched, apart from the order of an appeal's holds, which
  nothing specifies. The model took its luck from the library, so chances weren't checked.
- 10,000 of those from eight goroutines at once. The reports agreed, and no scenario was changed.
- 21 variants of a tribunal of 110,000 appeals, for time.
- Scenario files that were cut short, doubled, linked or piped in, odd shortlists, a full device,
  and six runs saving to one report at once.

### Bug: a run takes minutes if questions never reach their group size
```sh
tmp/registry invent 250 1 tmp/big.json
sed -e 's/"LastDay": 2189/"LastDay": 36500/' \
    -e 's/"FurtherAppealsBind": true/"FurtherAppealsBind": false/' \
    -e 's/"GroupSize": 5,/"GroupSize": 200,/' tmp/big.json > tmp/slow.json
tmp/registry compare tmp/slow.json
```
- **Right:** about 11 s, which is what it takes with `GroupSize` left at 5. That's README's size of
  tribunal and an allowed last day, and not binding is the default. With a group size of 200 no test
  case is picked, so the three policies have the same work to do, and they print the same row.
- **Seen:** 125 s. With a group size of 50 it's 109 s, and to day 2189 it's 16 s against 9 s.
- It's worse where appeals raise more questions. Give each of those appeals five random questions,
  with a group size of 500, and one `run` takes 35 s. With each policy set to "no test case", it
  saves the same report, to the byte, in 1.3 s.

### For the owner to decide
Each of these was seen, and none breaks a rule in NOTES.md.
1. **A slip in a scenario costs it its protection from being overwritten.** Leave a trailing comma
   in b.json, as in `"Shortlist": [2,1,]`, and `run a.json b.json` replaces it with a report and no
   warning. Only a file that reads as a scenario is protected. Should `run` replace only reports?
2. **A shortlisted appeal can be passed over, and the report doesn't say so.** Appeals 0 and 1 raise
   questions 0 and 1 respectively, and appeals 2 and 3 raise both. The shortlists are 0, 2 and 1, 3,
   and both test cases are stranded on day 1. Question 1 then gets appeal 2, where the ticket says
   3, to avoid a circle. That's the open question in NOTES.md. It also happens if question 1's
   `LongestPause` is 1, though it's released that same day, so that appeal 3 would have left no
   circle. Should the pick allow for such a release, and should the report show a passing over?
3. **One distant sitting day keeps a group paused.** Judge 0 sits on days 0 and 5000, and judge 1 on
   days 1 to 1000. The test case begins before judge 0, so it isn't stranded, and with no
   `LongestPause` its group is still paused on day 1000. Without day 5000, the question is decided
   on day 17. Should a long absence also cost a test case its place?
4. **`run a.json /dev/stdout >> log` replaces the log.** Its earlier lines are lost, and so is the
   summary. A pipe works.

## 2027-01-09, a second review, of 3232b8f
No wrong answer or panic was found. There's one new bug, which is also about speed. The code hasn't
changed since the review above, so its bug and its four points still stand.

### What was tried
- Each of the five chances against figures worked out by hand: over 200,000 seeds of one appeal's
  whole life, and for the yearly chance, over 200,000 appeals under five seeds. They agreed.
- Rules 9 and 11, against builds from before each ticket. Each time, 50,000 random scenarios and one
  of 110,000 appeals gave the same reports, and the large one was no slower.
- 30,000 random scenarios with one thing changed. An earlier last day gave the start of the same
  history, and its dates for decisions came true. Nothing was changed by shortlisting a run's own
  picks, or by adding an idle judge, an unused question and a shortlisted appeal that's never filed.
- 200,000 goroutines that each call `Run`, and 40,000 calls in a row, half of them refused. Nothing
  crashed or leaked.
- For time: 1 to 10,000 questions with and without shortlists, 2,500 judges, and a century of
  filings and sittings, with every appeal sent back or with ten-year adjournments.
- Killing a save midway, which kept the old file, and left its `.registry-*` draft beside it.

### Bug: short shortlists make `compare` take minutes if appeals raise many questions
```sh
tmp/registry invent 250 1 tmp/big.json
python3 - <<'END'
import json, random
s, r = json.load(open("tmp/big.json")), random.Random(1)
s["Questions"] = [dict(s["Questions"][0]) for _ in range(10000)]
groups = [[] for _ in s["Questions"]]
for n, a in enumerate(s["Appeals"]):
    a.update(Filed=-1, SettlementChance=0.6, Questions=r.sample(range(10000), 8))
    for q in a["Questions"]: groups[q].append(n)
json.dump(s, open("tmp/plain.json", "w"))
for q, group in zip(s["Questions"], groups): q["Shortlist"] = r.sample(group, 3)
json.dump(s, open("tmp/listed.json", "w"))
END
tmp/registry compare tmp/listed.json
```
- **Right:** well under a minute. plain.json differs only in having no shortlists, and takes 16 s.
  With three appeals on each shortlist, a run has as many events, and under twice as many picks.
- **Seen:** 360 s. One `run` takes 23 s, against 2 s for plain.json.
- It takes a large, tangled backlog, so few users will meet it. With `invent`'s own settlement
  chances, a `run` takes 7 s, or 21 s with twelve questions to each appeal. With those chances and
  either five questions to each appeal or 2,000 questions in all, it takes under 3 s.

### For the owner to decide
Each of these was seen, and neither breaks a rule in NOTES.md.
1. **A run can outlast its judges, with no warning.** Raise `LastDay` to 3650 in README's scenario.
   The last sitting is on day 2247, and filings stop too, but `compare` prints its usual table. The
   final backlog with a pause falls from 375 to 28, and its median age rises from 136 days to 1696.
   Should `run` and `compare` say when every calendar ends before the last day?
2. **`invent 1` makes a tribunal that can't rehear anything.** It sends cases back, but has no second
   judge. With seed 1, the two oldest appeals wait for a rehearing that can never come, and `compare`
   gives about 2050 days as the oldest under every policy. With two judges, it gives 1194, 776 and
   985. Should `invent` ask for two judges, or send nothing back when there's one?
