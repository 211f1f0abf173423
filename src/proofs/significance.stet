// Lemmas that the proofs about a preference use along the way. None of this is built.
part of significance

proof fn gaps_mirror(a: [Score], b: [Score], measure: Measure, days: Int) {
  claim total_gap(a, b, measure, days) == -total_gap(b, a, measure, days)
  claim squared_gaps(a, b, measure, days) == squared_gaps(b, a, measure, days)

  if days > 0 { gaps_mirror(a, b, measure, days - 1) }
}

proof fn gaps_add_up(a: [Score], b: [Score], measure: Measure, days: Int) {
  require a.size == b.size, 0 <= days <= a.size
  claim total_gap(a, b, measure, days)
    == a[..days].sum(score => score.of(measure)) - b[..days].sum(score => score.of(measure))
  claim squared_gaps(a, b, measure, days) >= 0

  if days > 0 { gaps_add_up(a, b, measure, days - 1) }
}

pub proof fn clear_either_way(a: [Score], b: [Score], strictness: Int) {
  require a.size == b.size
  claim every measure: Measure {
    stands_clear(a, b, measure, strictness) == stands_clear(b, a, measure, strictness)
  }

  prove every measure: Measure {
    stands_clear(a, b, measure, strictness) == stands_clear(b, a, measure, strictness)
  } by {
    gaps_mirror(a, b, measure, a.size)
  }
}

pub proof fn clear_gap_has_a_side(a: [Score], b: [Score], strictness: Strictness) {
  require a.size == b.size
  claim every measure: Measure {
    if stands_clear(a, b, measure, strictness) and not is_lower(a, b, measure) {
      is_clearly_lower(b, a, measure, strictness)
    }
  }

  clear_either_way(a, b, strictness)
  prove every measure: Measure {
    if stands_clear(a, b, measure, strictness) {
      is_lower(a, b, measure) or is_lower(b, a, measure)
    }
  } by {
    gaps_add_up(a, b, measure, a.size)
  }
}
