// Shows that sorting puts the contenders best first, in steps short enough for an importer to redo.

part of ranking

proof fn contenders_can_be_sorted(contenders: [Contender]) {
  claim is_strict_weak_order(contenders, scores_higher)

  prove every a in contenders {
    every b in contenders {
      every c in contenders { are_ordered(a, b, c) }
    }
  }
}

spec fn are_ordered(a: Contender, b: Contender, c: Contender) -> Bool {
  not (scores_higher(a, b) and scores_higher(b, a))
    and (not scores_higher(a, c) or scores_higher(a, b) or scores_higher(b, c))
}

proof fn ties_stay_settled(ranked: [Contender], given: [Contender]) {
  require ranked.sorted(scores_higher), keeps_ties(ranked, given, scores_higher)
  claim if every j in 0..given.size {
    every i in 0..j { given[i].wins_a_tie_with(given[j]) }
  } {
    every j in 0..ranked.size {
      every i in 0..j { ranked[i].is_ahead_of(ranked[j]) }
    }
  } by {
    prove every j in 0..ranked.size {
      every i in 0..j { ranked[i].is_ahead_of(ranked[j]) }
    } by {
      tied_items_kept_order(ranked, given, i, j, scores_higher)
    }
  }
}
