# Reviews

## 2027-01-09, of ed85f3c
No wrong answer or panic was found. There's one bug, which is about speed.

### What was tried
- 100,000 small random scenarios, through Go's `Run`, against a new model of NOTES.md's rules. They
  had tangled shortlists, ties, stranding, releases, binding rulings, rehearings, untidy calendars
  and the extreme 32-bit days. Each report matched, apart from the order of an appeal's holds, which
  nothing specifies. The model took its luck from the library, so chances weren't checked.
- 10,000 of those from eight goroutines at once. The reports agreed, and no scenario was changed.
- 21 variants of a tribunal of 110,000 appeals, for time.
- Scenario files that were cut short, doubled, linked or piped in, odd shortlists, a full device,
  and six runs saving to one report at once.

### Bug: a run takes minutes if questions never reach their group size
```sh
tmp/registry invent 250 1 tmp/big.json
sed -e 's/"LastDay": 2189/"LastDay": 36500/' \
    -e 's/"FurtherAppealsBind": true/"FurtherAppealsBind": false/' \
    -e 's/"GroupSize": 5,/"GroupSize": 200,/' tmp/big.json > tmp/slow.json
tmp/registry compare tmp/slow.json
```
- **Right:** about 11 s, which is what it takes with `GroupSize` left at 5. That's README's size of
  tribunal and an allowed last day, and not binding is the default. With a group size of 200 no test
  case is picked, so the three policies have the same work to do, and they print the same row.
- **Seen:** 125 s. With a group size of 50 it's 109 s, and to day 2189 it's 16 s against 9 s.
- It's worse where appeals raise more questions. Give each of those appeals five random questions,
  with a group size of 500, and one `run` takes 35 s. With each policy set to "no test case", it
  saves the same report, to the byte, in 1.3 s.

### For the owner to decide
Each of these was seen, and none breaks a rule in NOTES.md.
1. **A slip in a scenario costs it its protection from being overwritten.** Leave a trailing comma
   in b.json, as in `"Shortlist": [2,1,]`, and `run a.json b.json` replaces it with a report and no
   warning. Only a file that reads as a scenario is protected. Should `run` replace only reports?
2. **A shortlisted appeal can be passed over, and the report doesn't say so.** Appeals 0 and 1 raise
   questions 0 and 1 respectively, and appeals 2 and 3 raise both. The shortlists are 0, 2 and 1, 3,
   and both test cases are stranded on day 1. Question 1 then gets appeal 2, where the ticket says
   3, to avoid a circle. That's the open question in NOTES.md. It also happens if question 1's
   `LongestPause` is 1, though it's released that same day, so that appeal 3 would have left no
   circle. Should the pick allow for such a release, and should the report show a passing over?
3. **One distant sitting day keeps a group paused.** Judge 0 sits on days 0 and 5000, and judge 1 on
   days 1 to 1000. The test case begins before judge 0, so it isn't stranded, and with no
   `LongestPause` its group is still paused on day 1000. Without day 5000, the question is decided
   on day 17. Should a long absence also cost a test case its place?
4. **`run a.json /dev/stdout >> log` replaces the log.** Its earlier lines are lost, and so is the
   summary. A pipe works.
