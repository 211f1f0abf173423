// Decides who beats whom, and who wins. `a` and `b` are two layouts' scores on each day.
part proofs/verdict

import ./scores { Measure, Score }
import ./significance {
  Strictness, clear_either_way, clear_gap_has_a_side, difference, is_clearly_lower, is_lower,
  stands_clear,
}

// The rule is in these four spec functions, and the code below is proved to follow it.

// Without a preference, `a` has to be clearly better on at least one measure, and clearly worse on
// none.
spec fn is_better(a: [Score], b: [Score], strictness: Int) -> Bool {
  (any measure: Measure { is_clearly_lower(a, b, measure, strictness) })
    and every measure: Measure {
      not stands_clear(a, b, measure, strictness) or is_lower(a, b, measure)
    }
}

spec fn clearly_strands_more(a: [Score], b: [Score], strictness: Int) -> Bool {
  a.sum(score => score.stranded) > b.sum(score => score.stranded)
    and stands_clear(a, b, :stranded, strictness)
}

// `a` beats `b` if it's better, or else clearly better on the preferred measure without clearly
// stranding more.
spec fn prevails(a: [Score], b: [Score], strictness: Int, preferred: Measure?) -> Bool {
  is_better(a, b, strictness)
    or (preferred is some(measure)
      and is_clearly_lower(a, b, measure, strictness)
      and not clearly_strands_more(a, b, strictness))
}

// The winner beats every other layout.
spec fn is_best(
  scores_by_layout: [List<Score>],
  index: Int,
  strictness: Int,
  preferred: Measure?,
) -> Bool {
  0 <= index < scores_by_layout.size and every other, scores in scores_by_layout {
    other == index or prevails(scores_by_layout[index], scores, strictness, preferred)
  }
}

pub fn beats(a: [Score], b: [Score], strictness: Strictness, preferred: Measure?) -> Bool {
  require a.size == b.size
  claim result == prevails(a, b, strictness, preferred)

  // Nothing else makes up for nights on the quay, not even the preferred measure.
  claim if clearly_strands_more(a, b, strictness) { not result }

  // Nor does a layout ever beat one that's clearly better on what the planner cares about most.
  claim if preferred is some(measure) and is_clearly_lower(b, a, measure, strictness) { not result }

  proof clear_either_way(a, b, strictness)
  if preferred is some(measure) and difference(a, b, measure).finding(strictness) == :lower {
    return difference(a, b, :stranded).finding(strictness) != :higher
  }

  findings = Measure.all.map(measure => difference(a, b, measure).finding(strictness))
  findings.has(:lower) and not findings.has(:higher)
}

// Returns the position of the layout that beats every other.
pub fn winner(
  scores_by_layout: [List<Score>],
  strictness: Strictness,
  preferred: Measure?,
) -> Size? {
  require every scores in scores_by_layout { scores.size == scores_by_layout[0].size }
  claim if result is some(best) {
    best < scores_by_layout.size and is_best(scores_by_layout, best, strictness, preferred)
  }

  claim if result is none {
    every index in 0..scores_by_layout.size {
      not is_best(scores_by_layout, index, strictness, preferred)
    }
  }

  // A layout never wins over one that did at least as well in total on all three measures.
  claim if result is some(best) {
    every other, scores in scores_by_layout {
      other == best
        or is_lower(scores_by_layout[best], scores, :left_behind)
        or is_lower(scores_by_layout[best], scores, :stranded)
        or is_lower(scores_by_layout[best], scores, :road_time)
    }
  }

  claim if result is some(best) {
    every scores in scores_by_layout {
      not clearly_strands_more(scores_by_layout[best], scores, strictness)
    }
  }

  for index in 0..scores_by_layout.size {
    if beats_the_rest(scores_by_layout, index, strictness, preferred) { return index }
  }

  none
}

fn beats_the_rest(
  scores_by_layout: [List<Score>],
  index: Size,
  strictness: Strictness,
  preferred: Measure?,
) -> Bool {
  require index < scores_by_layout.size,
    every scores in scores_by_layout { scores.size == scores_by_layout[0].size }
  claim result == is_best(scores_by_layout, index, strictness, preferred)

  for other, scores in scores_by_layout {
    if other != index and not beats(scores_by_layout[index], scores, strictness, preferred) {
      return false
    }
  }

  true
}

// The conclusion asks these two why a preference did or didn't decide a pair.
pub fn is_too_close(a: [Score], b: [Score], strictness: Strictness, preferred: Measure) -> Bool {
  require a.size == b.size
  claim result == not stands_clear(a, b, preferred, strictness)

  // A win is either clear on the preferred measure, or else it's the other measures' doing.
  claim if prevails(a, b, strictness, preferred) {
    if result { is_better(a, b, strictness) } else { is_lower(a, b, preferred) }
  }

  difference(a, b, preferred).finding(strictness) == :too_close
}

pub fn stranding_outweighs(
  a: [Score],
  b: [Score],
  strictness: Strictness,
  preferred: Measure,
) -> Bool {
  require a.size == b.size
  claim result
    == (is_clearly_lower(a, b, preferred, strictness) and clearly_strands_more(a, b, strictness))

  // A clear lead on the preferred measure never goes unrewarded for any other reason.
  claim if is_clearly_lower(a, b, preferred, strictness) {
    result != prevails(a, b, strictness, preferred)
  }

  difference(a, b, preferred).finding(strictness) == :lower
    and difference(a, b, :stranded).finding(strictness) == :higher
}
