// Plays the days of a trial, and keeps account of who was left behind, when and why.
import ./day { Timetable, play }
import ./erand48 { Erand48 }
import ./lane_use { LaneUse, measure_lanes }
import ./port_file { Port }
import ./reasons { Tally, tally_sailings }
import ./scores { Score, score, score_types }
import ./terminal { Layout }
import ./traffic { Vehicle }
import ./trial { DayCount }
import ./units { Meters }

pub data LaneTotals { sum_of_peaks: Meters = 0, highest_peak: Meters = 0, full_time: Size = 0 }

fn LaneTotals.add(edit self, usage: LaneUse) {
  @sum_of_peaks += usage.peak
  @highest_peak = max(@highest_peak, usage.peak)
  @full_time += usage.full_time
}

// How one layout has done so far.
pub type Account {
  pub readonly days: List<Score>,         // its score on each day, just as a trial has it
  pub readonly types: List<List<Score>>,  // each type's score on each day
  pub readonly sailings: List<Tally>,     // each sailing's tally, over all the days
  pub readonly lanes: List<LaneTotals>,   // each holding lane's use, over all the days
}

fn Account.new(ferry_port: Port, layout: Layout) -> Account {
  Account {
    days: [],
    types: ferry_port.traffic.types.map(_ => List<Score>()),
    sailings: ferry_port.timetable.sailings.map(_ => Tally {}),
    lanes: layout.lanes.map(_ => LaneTotals {}),
  }
}

fn Account.add_day(edit self, layout: Layout, timetable: Timetable, vehicles: [Vehicle]) {
  played = play(layout, timetable, vehicles)
  @days.push(score(played, timetable))
  for index, type_score in score_types(played, timetable, @types.size) {
    @types[index].push(type_score)
  }

  for index, tally in tally_sailings(played, timetable) { @sailings[index].add(tally) }
  for index, usage in measure_lanes(layout.lanes, played.log, timetable.closes()) {
    @lanes[index].add(usage)
  }
}

// `accounts` has one for each layout.
pub data Explanation { seed: u64, days: DayCount, accounts: List<Account> }

pub fn run(ferry_port: Port, seed: u64, days: DayCount) -> Explanation uses Erand48 {
  var accounts = ferry_port.layouts.map(layout => Account(ferry_port, layout))
  for day_number in 1..=days {
    vehicles = ferry_port.traffic.vehicles(seed, day_number)
    for index, layout in ferry_port.layouts {
      accounts[index].add_day(layout, ferry_port.timetable, vehicles)
    }
  }

  Explanation { seed, days, accounts }
}
