// How the winner with a preference compares with the winner without one. None of this is built.
part of verdict

pub proof fn preference_keeps_a_winner(
  scores_by_layout: [List<Score>],
  strictness: Strictness,
  preferred: Measure,
) {
  require every scores in scores_by_layout { scores.size == scores_by_layout[0].size }
  claim if winner(scores_by_layout, strictness, none) is some(best) {
    winner(scores_by_layout, strictness, preferred) == best
  }

  if winner(scores_by_layout, strictness, none) is some(best) {
    prove is_best(scores_by_layout, best, strictness, preferred)
    if winner(scores_by_layout, strictness, preferred) is some(other) {
      clear_either_way(scores_by_layout[best], scores_by_layout[other], strictness)
    }
  }
}

// The report says this of a layout that only wins by a preference.
pub proof fn new_winner_is_worse_on_another_measure(
  scores_by_layout: [List<Score>],
  strictness: Strictness,
  preferred: Measure,
) {
  require every scores in scores_by_layout { scores.size == scores_by_layout[0].size }
  claim if winner(scores_by_layout, strictness, preferred) is some(best)
      and winner(scores_by_layout, strictness, none) != best {
    any scores in scores_by_layout {
      any measure: Measure {
        measure != preferred
          and is_clearly_lower(scores, scores_by_layout[best], measure, strictness)
      }
    }
  }

  preference_keeps_a_winner(scores_by_layout, strictness, preferred)
  if winner(scores_by_layout, strictness, preferred) is some(best) {
    prove every scores in scores_by_layout {
      every measure: Measure {
        if stands_clear(scores_by_layout[best], scores, measure, strictness)
            and not is_lower(scores_by_layout[best], scores, measure) {
          is_clearly_lower(scores, scores_by_layout[best], measure, strictness)
        }
      }
    } by {
      clear_gap_has_a_side(scores_by_layout[best], scores, strictness)
    }
  }
}
