// Lemmas that the proof of `tally_sailings` uses along the way. None of this is built.
part of reasons

proof fn keeps_those_waiting(waits: [Wait], seen: Int, in_time: Int, index: Int) {
  require 0 <= seen <= in_time <= waits.size

  spec before = waits[..seen].filter(wait => wait.gone >= index)
  claim (before + waits[seen..in_time]).filter(wait => wait.gone > index)
    == waits[..in_time].filter(wait => wait.gone >= index + 1)

  prove waits[..in_time] == waits[..seen] + waits[seen..in_time]
  prove before.filter(wait => wait.gone > index) == waits[..seen].filter(wait => wait.gone > index)
  prove waits[..in_time].filter(wait => wait.gone >= index + 1)
    == waits[..in_time].filter(wait => wait.gone > index)
}

proof fn finds_those_left(waits: [Wait], in_time: Int, timetable: Timetable, index: Int) {
  require 0 <= in_time <= waits.size, 0 <= index < timetable.sailings.size

  spec sailing = timetable.sailings[index]

  require every at, wait in waits {
    (at < in_time) == (wait.vehicle.arrives < sailing.departs - timetable.cutoff)
  }

  claim waits[..in_time]
      .filter(wait => wait.gone >= index + 1)
      .filter(wait => sailing.can_carry(wait.vehicle.type_index, wait.vehicle.length))
    == waits.filter(wait => was_left(wait, timetable, index))

  prove waits[in_time..].filter(wait => was_left(wait, timetable, index)) == []
  waiting = waits[..in_time].filter(wait => wait.gone >= index + 1)
  prove every wait in waiting {
    sailing.can_carry(wait.vehicle.type_index, wait.vehicle.length)
      == was_left(wait, timetable, index)
  }

  those_left_were_waiting(waits[..in_time], timetable, index)
}

proof fn those_left_were_waiting(waits: [Wait], timetable: Timetable, index: Int) {
  decreases waits.size
  claim waits
      .filter(wait => wait.gone >= index + 1)
      .filter(wait => was_left(wait, timetable, index))
    == waits.filter(wait => was_left(wait, timetable, index))

  if waits.size > 0 {
    those_left_were_waiting(waits[..waits.size - 1], timetable, index)
  }
}

proof fn counts_misses(wait: Wait, timetable: Timetable, count: Int) {
  require 0 <= count <= timetable.sailings.size
  decreases count
  claim range_list(0, count).sum(index => Int(was_left(wait, timetable, index)))
    == timetable.sailings[..min(wait.gone, count)].count(
      sailing => could_have_taken(wait.vehicle, sailing, timetable.cutoff)
    )

  if count > 0 { counts_misses(wait, timetable, count - 1) }
}

// Counting those left behind sailing by sailing gives the same total as vehicle by vehicle.
proof fn sailings_add_up(tallies: [Tally], waits: [Wait], timetable: Timetable) {
  require tallies.size == timetable.sailings.size
  require every index, tally in tallies {
    tally.left_behind() == left_by(waits, timetable, index).size
  }

  claim tallies.sum(tally => tally.left_behind()) == waits.sum(wait => wait.misses(timetable))

  indexes = range_list(0, tallies.size)
  prove every wait in waits {
    wait.misses(timetable) == indexes.sum(index => Int(was_left(wait, timetable, index)))
  } by {
    counts_misses(wait, timetable, tallies.size)
  }

  sum_by_rows_or_columns(
    indexes,
    waits,
    (index, wait) => Int(was_left(wait, timetable, index)),
    index => left_by(waits, timetable, index).size,
    wait => wait.misses(timetable),
  )
}
