// Why the waiting list never has a circle.

part of rules

import ../ranks { Ranks }

// A test case that's itself paused ranks ahead of the appeals that wait on it.
spec fn paused_leads_rank_ahead(waiting: [Waiting], ranks: Ranks) -> Bool {
  every entry in waiting {
    every hold in entry.holds {
      every other in waiting {
        if other.appeal == hold.lead and other.holds.size > 0 {
          ranks.of(other.appeal) < ranks.of(entry.appeal)
        }
      }
    }
  }
}

pub proof fn ranks_make_no_circle(waiting: [Waiting], ranks: Ranks) {
  require paused_leads_rank_ahead(waiting, ranks)
  claim has_no_circle(waiting)

  prove every chain: List<Size> {
    if is_chain(waiting, chain) { chain[chain.size - 1] != chain[0] }
  } by {
    chain_moves_ahead(waiting, ranks, chain, chain.size - 1)
  }
}

proof fn chain_moves_ahead(waiting: [Waiting], ranks: Ranks, chain: [Size], end: Int) {
  require paused_leads_rank_ahead(waiting, ranks)
    and is_chain(waiting, chain)
    and 1 <= end < chain.size
  claim every entry in waiting {
    if entry.appeal == chain[end] and entry.holds.size > 0 {
      ranks.of(chain[end]) < ranks.of(chain[0])
    }
  }

  if end > 1 { chain_moves_ahead(waiting, ranks, chain, end - 1) }
}
