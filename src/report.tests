test "each of a sailing's columns has its own average, and no deck has no share in use" {
  tally = Tally {
    carried: 9,
    aboard: 45,
    deck: 200,
    no_room: 1,
    in_lane: 2,
    at_booth: 3,
    in_queue: 4,
  }

  expect sailing_row("a", tally, days: 2)
    == ["a", "4.5", "22.5%", "5.00", "0.50", "1.00", "1.50", "2.00"]
  expect sailing_row("a", Tally {}, days: 2)[2] == "-"
}
