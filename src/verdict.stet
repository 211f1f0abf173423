// Decides whether one layout is better than another, or only had luckier days.
//
// Two layouts see the same days, so they're compared day by day. If neither were better, each day's
// difference would be as likely to fall one way as the other. By Hoeffding's inequality, the chance
// that (sum of differences)² exceeds k × (sum of squared differences) is then at most 2 × e^(-k/2).
// Unlike a t-test, that holds for any number of days, and for days that are mostly zero with a few
// disasters, as these are.
part proofs/verdict

import ./scores { Measure, Score }

// The most that chance alone may produce any clear difference, over all of a trial's comparisons.
pub const false_alarm_percent = 5

// The k above.
pub type Strictness = Int where it >= 1

// Each pair of layouts is compared on each measure, and they share the chance of a false alarm.
pub fn strictness_for(layout_count: Size) -> Strictness {
  require layout_count >= 2

  shared_strictness(layout_count, Measure.all.size)
}

// An explanation compares each pair on each type, and those share a chance of their own. It's never
// less strict than a comparison, however few the types.
pub fn strictness_for_types(layout_count: Size, type_count: Size) -> Strictness {
  require layout_count >= 2

  shared_strictness(layout_count, max(type_count, Measure.all.size))
}

fn shared_strictness(layout_count: Size, table_count: Size) -> Strictness {
  comparisons = layout_count * (layout_count - 1) / 2 * table_count
  chance_for_each = F64(false_alarm_percent) / 100.0 / F64(comparisons)
  (2.0 * (2.0 / chance_for_each).ln()).ceil().to_int() else panic("the logarithm is finite")
}

// One layout's figure less another's, summed over the days.
pub data Difference { total: i128, squares: i128, days: Size }

spec fn gap(a: [Score], b: [Score], measure: Measure, day: Int) -> Int {
  if 0 <= day < min(a.size, b.size) { a[day].of(measure) - b[day].of(measure) } else { 0 }
}

spec fn total_gap(a: [Score], b: [Score], measure: Measure, days: Int) -> Int {
  range_list(0, days).sum(day => gap(a, b, measure, day))
}

spec fn squared_gaps(a: [Score], b: [Score], measure: Measure, days: Int) -> Int {
  range_list(0, days).sum(day => gap(a, b, measure, day) * gap(a, b, measure, day))
}

pub fn difference(a: [Score], b: [Score], measure: Measure) -> Difference {
  require a.size == b.size
  claim result.total == total_gap(a, b, measure, a.size)
  claim result.squares == squared_gaps(a, b, measure, a.size)
  claim result.total == a.sum(score => score.of(measure)) - b.sum(score => score.of(measure))

  var total = i128(0), squares = i128(0)
  for day in 0..a.size {
    invariant total == total_gap(a, b, measure, day) and squares == squared_gaps(a, b, measure, day)

    days_gap = i128(a[day].of(measure) - b[day].of(measure))
    total += days_gap
    squares += days_gap * days_gap
  }

  Difference { total, squares, days: a.size }
}

pub type Finding = lower | higher | too_close

pub fn Difference.finding(self, strictness: Strictness) -> Finding {
  if @total * @total <= @squares * i128(strictness) { return :too_close }
  if @total < 0 { :lower } else { :higher }
}

pub fn Difference.per_day(self) -> F64 { F64(@total) / F64(@days) }

// The size that `per_day` has to exceed. It's only for show, as `finding` decides in whole numbers.
pub fn Difference.noise(self, strictness: Strictness) -> F64 {
  (F64(@squares) * F64(strictness)).sqrt() / F64(@days)
}

spec fn stands_clear(a: [Score], b: [Score], measure: Measure, strictness: Int) -> Bool {
  total = total_gap(a, b, measure, a.size)
  total * total > strictness * squared_gaps(a, b, measure, a.size)
}

spec fn is_lower(a: [Score], b: [Score], measure: Measure) -> Bool {
  a.sum(score => score.of(measure)) < b.sum(score => score.of(measure))
}

// Clearly better on at least one measure, and clearly worse on none.
spec fn is_better(a: [Score], b: [Score], strictness: Int) -> Bool {
  (any measure: Measure {
    stands_clear(a, b, measure, strictness) and is_lower(a, b, measure)
  })
    and every measure: Measure {
      not stands_clear(a, b, measure, strictness) or is_lower(a, b, measure)
    }
}

spec fn clearly_strands_more(a: [Score], b: [Score], strictness: Int) -> Bool {
  a.sum(score => score.stranded) > b.sum(score => score.stranded)
    and stands_clear(a, b, :stranded, strictness)
}

spec fn is_clearly_lower(a: [Score], b: [Score], measure: Measure, strictness: Int) -> Bool {
  stands_clear(a, b, measure, strictness) and is_lower(a, b, measure)
}

// Better with no preference, or else clearly better on the preferred measure without clearly
// stranding more.
spec fn prevails(a: [Score], b: [Score], strictness: Int, preferred: Measure?) -> Bool {
  is_better(a, b, strictness)
    or (preferred is some(measure)
      and is_clearly_lower(a, b, measure, strictness)
      and not clearly_strands_more(a, b, strictness))
}

pub fn beats(a: [Score], b: [Score], strictness: Strictness, preferred: Measure?) -> Bool {
  require a.size == b.size
  claim result == prevails(a, b, strictness, preferred)

  // Nothing else makes up for nights on the quay, not even the preferred measure.
  claim if clearly_strands_more(a, b, strictness) { not result }

  // Nor does a layout ever beat one that's clearly better on what the planner cares about most.
  claim if preferred is some(measure) and is_clearly_lower(b, a, measure, strictness) { not result }

  proof clear_either_way(a, b, strictness)
  if preferred is some(measure) and difference(a, b, measure).finding(strictness) == :lower {
    return difference(a, b, :stranded).finding(strictness) != :higher
  }

  findings = Measure.all.map(measure => difference(a, b, measure).finding(strictness))
  findings.has(:lower) and not findings.has(:higher)
}

pub fn is_too_close(a: [Score], b: [Score], strictness: Strictness, preferred: Measure) -> Bool {
  require a.size == b.size
  claim result == not stands_clear(a, b, preferred, strictness)

  // A win is either clear on the preferred measure, or else it's the other measures' doing.
  claim if prevails(a, b, strictness, preferred) {
    if result { is_better(a, b, strictness) } else { is_lower(a, b, preferred) }
  }

  difference(a, b, preferred).finding(strictness) == :too_close
}

pub fn stranding_outweighs(
  a: [Score],
  b: [Score],
  strictness: Strictness,
  preferred: Measure,
) -> Bool {
  require a.size == b.size
  claim result
    == (is_clearly_lower(a, b, preferred, strictness) and clearly_strands_more(a, b, strictness))

  // A clear lead on the preferred measure never goes unrewarded for any other reason.
  claim if is_clearly_lower(a, b, preferred, strictness) {
    result != prevails(a, b, strictness, preferred)
  }

  difference(a, b, preferred).finding(strictness) == :lower
    and difference(a, b, :stranded).finding(strictness) == :higher
}

// Returns the layout that beats every other. `scores_by_layout` has each layout's score on each
// day.
pub fn winner(
  scores_by_layout: [List<Score>],
  strictness: Strictness,
  preferred: Measure?,
) -> Size? {
  require every scores in scores_by_layout { scores.size == scores_by_layout[0].size }
  claim if result is some(best) {
    best < scores_by_layout.size and is_best(scores_by_layout, best, strictness, preferred)
  }

  claim if result is none {
    every index in 0..scores_by_layout.size {
      not is_best(scores_by_layout, index, strictness, preferred)
    }
  }

  // A layout never wins over one that did at least as well in total on all three measures.
  claim if result is some(best) {
    every other, scores in scores_by_layout {
      other == best
        or is_lower(scores_by_layout[best], scores, :left_behind)
        or is_lower(scores_by_layout[best], scores, :stranded)
        or is_lower(scores_by_layout[best], scores, :road_time)
    }
  }

  claim if result is some(best) {
    every scores in scores_by_layout {
      not clearly_strands_more(scores_by_layout[best], scores, strictness)
    }
  }

  for index in 0..scores_by_layout.size {
    if beats_the_rest(scores_by_layout, index, strictness, preferred) { return index }
  }

  none
}

pub proof fn preference_keeps_a_winner(
  scores_by_layout: [List<Score>],
  strictness: Strictness,
  preferred: Measure,
) {
  require every scores in scores_by_layout { scores.size == scores_by_layout[0].size }
  claim if winner(scores_by_layout, strictness, none) is some(best) {
    winner(scores_by_layout, strictness, preferred) == best
  }

  if winner(scores_by_layout, strictness, none) is some(best) {
    prove is_best(scores_by_layout, best, strictness, preferred)
    if winner(scores_by_layout, strictness, preferred) is some(other) {
      clear_either_way(scores_by_layout[best], scores_by_layout[other], strictness)
    }
  }
}

// The report says this of a layout that only wins by a preference.
pub proof fn new_winner_is_worse_on_another_measure(
  scores_by_layout: [List<Score>],
  strictness: Strictness,
  preferred: Measure,
) {
  require every scores in scores_by_layout { scores.size == scores_by_layout[0].size }
  claim if winner(scores_by_layout, strictness, preferred) is some(best)
      and winner(scores_by_layout, strictness, none) != best {
    any scores in scores_by_layout {
      any measure: Measure {
        measure != preferred
          and is_clearly_lower(scores, scores_by_layout[best], measure, strictness)
      }
    }
  }

  preference_keeps_a_winner(scores_by_layout, strictness, preferred)
  if winner(scores_by_layout, strictness, preferred) is some(best) {
    prove every scores in scores_by_layout {
      every measure: Measure {
        if stands_clear(scores_by_layout[best], scores, measure, strictness)
            and not is_lower(scores_by_layout[best], scores, measure) {
          is_clearly_lower(scores, scores_by_layout[best], measure, strictness)
        }
      }
    } by {
      clear_gap_has_a_side(scores_by_layout[best], scores, strictness)
    }
  }
}

spec fn is_best(
  scores_by_layout: [List<Score>],
  index: Int,
  strictness: Int,
  preferred: Measure?,
) -> Bool {
  0 <= index < scores_by_layout.size and every other, scores in scores_by_layout {
    other == index or prevails(scores_by_layout[index], scores, strictness, preferred)
  }
}

fn beats_the_rest(
  scores_by_layout: [List<Score>],
  index: Size,
  strictness: Strictness,
  preferred: Measure?,
) -> Bool {
  require index < scores_by_layout.size,
    every scores in scores_by_layout { scores.size == scores_by_layout[0].size }
  claim result == is_best(scores_by_layout, index, strictness, preferred)

  for other, scores in scores_by_layout {
    if other != index and not beats(scores_by_layout[index], scores, strictness, preferred) {
      return false
    }
  }

  true
}
