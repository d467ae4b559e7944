// The harms that the docket's claims rule out, each put as the registry would put it.

import ./src/docket { Docket }

spec fn waits_directly_on(docket: Docket, appeal: Size, other: Size) -> Bool {
  appeal < docket.cases.size
    and any question in docket.cases[appeal].holds { docket.pending_lead(question) == other }
}

// Cases never wait on one another in a circle, however long, and none waits on itself.
pub proof fn no_circle(docket: Docket, chain: [Size]) {
  require chain.size >= 2
  require every i in 1..chain.size { waits_directly_on(docket, chain[i - 1], chain[i]) }
  claim chain[chain.size - 1] != chain[0]

  chain_moves_ahead(docket, chain, chain.size - 1)
}

proof fn chain_moves_ahead(docket: Docket, chain: [Size], end: Int) {
  require 1 <= end < chain.size
  require every i in 1..chain.size { waits_directly_on(docket, chain[i - 1], chain[i]) }
  claim not docket.cases[chain[end]].is_paused()
    or docket.ranks.of(chain[end]) < docket.ranks.of(chain[0])

  if end > 1 { chain_moves_ahead(docket, chain, end - 1) }
}

// An appeal that's paused has had no sitting, and no judge may give it one.
pub proof fn paused_is_not_heard(docket: Docket, appeal: Size, judge: Size) {
  require appeal < docket.cases.size and docket.cases[appeal].is_paused()
  claim every sitting in docket.sittings { sitting.appeal != appeal }
  claim not docket.may_hear(judge, appeal)
}

// No appeal is left paused behind a question that has been decided or released.
pub proof fn no_stale_hold(docket: Docket, appeal: Size, question: Size) {
  require appeal < docket.cases.size and docket.cases[appeal].holds.has(question)
  claim docket.is_pausing(question)
}
