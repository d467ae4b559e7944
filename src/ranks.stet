// An order of the appeals, which only proofs read. A test case that's paused always ranks ahead of
// the appeals that wait on it, which is why there's never a circle.

// Appeals rank by age, except that each may have gained some places.
pub spec data Ranks { gains: List<Int> = [], most_gained: Int = 0 }

// A lower rank is further ahead.
pub spec fn Ranks.of(self, appeal: Int) -> Int { appeal - (@gains.get(appeal) else 0) }

// Whether only the first `count` appeals have moved, so that the next to be filed ranks last.
pub spec fn Ranks.covers(self, count: Int) -> Bool {
  @gains.size <= count and @most_gained >= 0 and every gain in @gains { 0 <= gain <= @most_gained }
}

// Moves some of the appeals ahead of all the rest, keeping the order within each kind.
pub spec fn Ranks.promote(self, moves: [Bool]) -> Ranks {
  claim if @covers(moves.size) { result.covers(moves.size) }
  claim every appeal, does_move in moves {
    result.of(appeal) == @of(appeal) - if does_move { moves.size + @most_gained } else { 0 }
  }

  step = moves.size + @most_gained
  gains = range_list(0, moves.size).map(appeal => {
    appeal - @of(appeal) + if moves[appeal] { step } else { 0 }
  })

  Ranks { gains, most_gained: @most_gained + step }
}
