// Decides whether one layout does better than another on a measure, or only had luckier days.
//
// Two layouts see the same days, so they're compared day by day. If neither were better, each day's
// difference would be as likely to fall one way as the other. By Hoeffding's inequality, the chance
// that (sum of differences)² exceeds k × (sum of squared differences) is then at most 2 × e^(-k/2).
// Unlike a t-test, that holds for any number of days, and for days that are mostly zero with a few
// disasters, as these are.
part proofs/significance

import ./scores { Measure, Score }

// The terms in which claims speak of two layouts, `a` and `b`, given their scores on each day.
pub spec fn is_clearly_lower(a: [Score], b: [Score], measure: Measure, strictness: Int) -> Bool {
  stands_clear(a, b, measure, strictness) and is_lower(a, b, measure)
}

pub spec fn stands_clear(a: [Score], b: [Score], measure: Measure, strictness: Int) -> Bool {
  total = total_gap(a, b, measure, a.size)
  total * total > strictness * squared_gaps(a, b, measure, a.size)
}

pub spec fn is_lower(a: [Score], b: [Score], measure: Measure) -> Bool {
  a.sum(score => score.of(measure)) < b.sum(score => score.of(measure))
}

spec fn gap(a: [Score], b: [Score], measure: Measure, day: Int) -> Int {
  if 0 <= day < min(a.size, b.size) { a[day].of(measure) - b[day].of(measure) } else { 0 }
}

spec fn total_gap(a: [Score], b: [Score], measure: Measure, days: Int) -> Int {
  range_list(0, days).sum(day => gap(a, b, measure, day))
}

spec fn squared_gaps(a: [Score], b: [Score], measure: Measure, days: Int) -> Int {
  range_list(0, days).sum(day => gap(a, b, measure, day) * gap(a, b, measure, day))
}

// The most that chance alone may produce any clear difference, over all of a trial's comparisons.
pub const false_alarm_percent = 5

// The k above.
pub type Strictness = Int where it >= 1

// Each pair of layouts is compared on each measure, and they share the chance of a false alarm.
pub fn strictness_for(layout_count: Size) -> Strictness {
  require layout_count >= 2

  shared_strictness(layout_count, Measure.all.size)
}

// An explanation compares each pair on each type, and those share a chance of their own. It's never
// less strict than a comparison, however few the types.
pub fn strictness_for_types(layout_count: Size, type_count: Size) -> Strictness {
  require layout_count >= 2

  shared_strictness(layout_count, max(type_count, Measure.all.size))
}

fn shared_strictness(layout_count: Size, table_count: Size) -> Strictness {
  comparisons = layout_count * (layout_count - 1) / 2 * table_count
  chance_for_each = F64(false_alarm_percent) / 100.0 / F64(comparisons)
  (2.0 * (2.0 / chance_for_each).ln()).ceil().to_int() else panic("the logarithm is finite")
}

// One layout's figure less another's, summed over the days.
pub data Difference { total: i128, squares: i128, days: Size }

pub fn difference(a: [Score], b: [Score], measure: Measure) -> Difference {
  require a.size == b.size
  claim result.total == total_gap(a, b, measure, a.size)
  claim result.squares == squared_gaps(a, b, measure, a.size)
  claim result.total == a.sum(score => score.of(measure)) - b.sum(score => score.of(measure))

  var total = i128(0), squares = i128(0)
  for day in 0..a.size {
    invariant total == total_gap(a, b, measure, day) and squares == squared_gaps(a, b, measure, day)

    days_gap = i128(a[day].of(measure) - b[day].of(measure))
    total += days_gap
    squares += days_gap * days_gap
  }

  Difference { total, squares, days: a.size }
}

pub type Finding = lower | higher | too_close

pub fn Difference.finding(self, strictness: Strictness) -> Finding {
  if @total * @total <= @squares * i128(strictness) { return :too_close }
  if @total < 0 { :lower } else { :higher }
}

pub fn Difference.per_day(self) -> F64 { F64(@total) / F64(@days) }

// The size that `per_day` has to exceed. It's only for show, as `finding` decides in whole numbers.
pub fn Difference.noise(self, strictness: Strictness) -> F64 {
  (F64(@squares) * F64(strictness)).sqrt() / F64(@days)
}
