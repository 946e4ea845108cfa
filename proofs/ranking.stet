// Shows that contenders can be sorted. As a lemma of its own, it's quick for an importer to redo.

part of ranking

proof fn contenders_can_be_sorted(contenders: [Contender]) {
  claim is_strict_weak_order(contenders, scores_higher)
}
