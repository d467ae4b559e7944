// Why the waiting list never has a circle.

part of report

// A test case that's itself paused is older than the appeals that wait on it.
spec fn paused_leads_are_older(waiting: [Waiting]) -> Bool {
  every entry in waiting {
    every hold in entry.holds {
      every other in waiting {
        if other.appeal == hold.lead and other.holds.size > 0 { other.appeal < entry.appeal }
      }
    }
  }
}

pub proof fn older_leads_make_no_circle(waiting: [Waiting]) {
  require paused_leads_are_older(waiting)
  claim has_no_circle(waiting)

  prove every chain: List<Size> {
    if is_chain(waiting, chain) { chain[chain.size - 1] != chain[0] }
  } by {
    chain_gets_older(waiting, chain, chain.size - 1)
  }
}

proof fn chain_gets_older(waiting: [Waiting], chain: [Size], end: Int) {
  require paused_leads_are_older(waiting) and is_chain(waiting, chain) and 1 <= end < chain.size
  claim every entry in waiting {
    if entry.appeal == chain[end] and entry.holds.size > 0 { chain[end] < chain[0] }
  }

  if end > 1 { chain_gets_older(waiting, chain, end - 1) }
}
