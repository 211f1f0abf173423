// Plays the days of a trial, and keeps account of who was left behind, when and why.
import ./day { Timetable, play }
import ./erand48 { Erand48 }
import ./lane_use { LaneUse, measure_lanes }
import ./port_file { Port }
import ./reasons { Tally, tally_sailings }
import ./scores { Score, score, score_types }
import ./terminal { Layout }
import ./traffic { Traffic, Vehicle }
import ./trial { DayCount, are_filed }
import ./units { Meters }

pub data LaneTotals { sum_of_peaks: Meters = 0, highest_peak: Meters = 0, full_time: Size = 0 }

fn LaneTotals.add(edit self, usage: LaneUse) {
  @sum_of_peaks += usage.peak
  @highest_peak = max(@highest_peak, usage.peak)
  @full_time += usage.full_time
}

// How one layout has done so far.
pub type Account {
  pub readonly scores: List<Score>,                // its score on each day, just as a trial has it
  pub readonly scores_by_type: List<List<Score>>,  // each type's score on each day
  pub readonly sailings: List<Tally>,              // each sailing's tally, over all the days
  pub readonly lanes: List<LaneTotals>,            // each holding lane's use, over all the days
}
  // The types add up to all that was left behind, and so do the sailings and their four reasons.
  claim @scores_by_type.sum(of_type => total_left(of_type)) == total_left(@scores)
  claim @sailings.sum(tally => tally.no_room + tally.in_lane + tally.at_booth + tally.in_queue)
    == total_left(@scores)

spec fn total_left(scores: [Score]) -> Int { scores.sum(day => day.left_behind) }

fn Account.new(ferry_port: Port, layout: Layout) -> Account {
  Account {
    scores: [],
    scores_by_type: ferry_port.traffic.types.map(_ => List<Score>()),
    sailings: ferry_port.timetable.sailings.map(_ => Tally {}),
    lanes: layout.lanes.map(_ => LaneTotals {}),
  }
}

fn Account.add_day(edit self, layout: Layout, timetable: Timetable, vehicles: [Vehicle]) {
  claim @scores == old @scores + [score(play(layout, timetable, vehicles), timetable)]

  played = play(layout, timetable, vehicles)
  @scores.push(score(played, timetable))
  type_scores = score_types(played, timetable, @scores_by_type.size)
  for index, type_score in type_scores {
    invariant @scores_by_type.sum(of_type => total_left(of_type))
      == (old @scores_by_type).sum(of_type => total_left(of_type))
        + total_left(type_scores[..index])

    @scores_by_type[index].push(type_score)
  }

  for index, tally in tally_sailings(played, timetable) { @sailings[index].add(tally) }
  for index, usage in measure_lanes(layout.lanes, played.log, timetable.closes()) {
    @lanes[index].add(usage)
  }
}

// `accounts` has one for each layout.
pub data Explanation { seed: u64, days: DayCount, accounts: List<Account> }

pub fn run(ferry_port: Port, seed: u64, days: DayCount) -> Explanation uses Erand48 {
  // It draws and scores each day just as `trial.run` does.
  claim before Traffic.vehicles(traffic, used_seed, day) {
    identical(traffic, ferry_port.traffic)
      and used_seed == seed
      and day == Traffic.vehicles.calls.size + 1
  }

  claim if succeeds { Traffic.vehicles.calls.size == days }
  claim if succeeds { result.seed == seed and result.days == days }
  claim if succeeds { result.accounts.size == ferry_port.layouts.size }
  claim if succeeds {
    every account in result.accounts { account.scores.size == days }
  }

  claim if succeeds {
    every day in 1..=days {
      any Traffic.vehicles(_, _, drawn_for) returned drawn {
        drawn_for == day
          and are_filed(result.accounts.map(account => account.scores), day, ferry_port, drawn)
      }
    }
  }

  var accounts = ferry_port.layouts.map(layout => Account(ferry_port, layout))
  for day_number in 1..=days {
    invariant every account in accounts { account.scores.size == day_number - 1 }

    add_to_each(edit accounts, ferry_port, ferry_port.traffic.vehicles(seed, day_number))
  }

  Explanation { seed, days, accounts }
}

// Plays one day's vehicles through every layout.
fn add_to_each(edit accounts: List<Account>, ferry_port: Port, vehicles: [Vehicle]) {
  require accounts.size == ferry_port.layouts.size
  claim accounts.size == ferry_port.layouts.size
  claim every index, layout in ferry_port.layouts {
    accounts[index].scores
      == (old accounts)[index].scores
        + [score(play(layout, ferry_port.timetable, vehicles), ferry_port.timetable)]
  }

  for index, layout in ferry_port.layouts {
    accounts[index].add_day(layout, ferry_port.timetable, vehicles)
  }
}
