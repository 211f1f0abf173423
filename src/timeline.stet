// Words a replay: which day it is, how it went, and then its story from the day's log.
import unicode { Align }
import ./day { Crossing, Day }
import ./logbook { Happening }
import ./numbers { meters_text, minutes }
import ./port_file { Port }
import ./scores
import ./snapshot { Snapshot }
import ./terminal { Layout }
import ./traffic { Vehicle }
import ./trial { DayCount, DayNumber }
import ./units { Seconds, TimeOfDay, minute }

// The terminal's state is shown this often, even if nothing notable happens.
const snapshot_interval = 30 * minute

// `worst_of` is how many days were searched, or none if the day was asked for by its number.
pub data WhichDay { number: DayNumber, seed: u64, worst_of: DayCount? }

pub fn tell(
  ferry_port: Port,
  layout: Layout,
  day: Day,
  which: WhichDay,
  shows_every_move: Bool,
) -> Text {
  worst_of = if which.worst_of is some(count) { ", the worst of {count}" } else { "" }
  score = scores.score(day, ferry_port.timetable)
  road = minutes(F64(score.road_time)).to_fixed(1)
  """
    {ferry_port.name}, layout "{layout.name}": day {which.number}{worst_of}, seed {which.seed}
    Vehicles: {score.vehicles}, of which {score.missed_a_sailing} missed a sailing and {score.stranded} never sailed
    Left behind, over all sailings: {score.left_behind}
    Minutes on the road: {road}

    {story(ferry_port, layout, day, shows_every_move)}
    """
}

fn row(at: Seconds, snapshot: Snapshot, note: Str) -> List<Text> {
  var cells: List<Text> = [
    "{TimeOfDay { seconds: at }}:{(at % minute).zero_pad(2)}",
    "{snapshot.queue}",
    "{snapshot.held}",
  ]
  for used in snapshot.lanes { cells.push(meters_text(used)) }
  cells.push(note)
  cells
}

// Whether it's shown even when the planner hasn't asked for every vehicle's moves.
fn is_notable(happening: Happening) -> Bool {
  match happening {
    :held(_) | :released(_) | :began_loading(_) | :sailed(_) | :road_blocked | :road_cleared => true
    :arrived(_) | :reached_booth(_) | :parked(_) | :boarded(_) => false
  }
}

// `left_behind` has a count for each crossing.
type Narrator { ferry_port: read Port, crossings: [Crossing], left_behind: List<Size> }

fn Narrator.name(self, vehicle: Vehicle) -> Text {
  "{@ferry_port.traffic.types[vehicle.type_index].name} {vehicle.number}"
}

fn Narrator.describe(self, happening: Happening) -> Text {
  match happening {
    :arrived(vehicle) => "{@name(vehicle)} arrives"
    :reached_booth(vehicle) => "{@name(vehicle)} reaches a booth"
    :held(vehicle) => "{@name(vehicle)} finds no room, and blocks its booth"
    :parked(parking) => "{@name(parking.vehicle)} parks in lane {parking.lane + 1}"
    :released(parking) => "{@name(parking.vehicle)} frees its booth for lane {parking.lane + 1}"
    :began_loading(index) => "{@crossings[index].sailing.ferry} starts loading"
    :boarded(boarding) => "{@name(boarding.vehicle)} boards from lane {boarding.lane + 1} to deck lane {boarding.deck_lane + 1}"
    :sailed(index) => @describe_sailing(index)
    :road_blocked => "THE QUEUE REACHES THE ROAD"
    :road_cleared => "the road is clear"
  }
}

fn Narrator.describe_sailing(self, index: Size) -> Text {
  crossing = @crossings[index]
  used = meters_text(crossing.length_used())
  length = meters_text(crossing.deck_length())
  "{crossing.sailing.ferry} sails with {crossing.carried()} ({used} of {length} m), leaving {@left_behind[index]} behind"
}

fn story(ferry_port: Port, layout: Layout, day: Day, shows_every_move: Bool) -> Text {
  var left_behind = List.filled(day.crossings.size, Size(0))
  for wait in scores.list_waits(day, ferry_port.timetable) {
    for index in wait.missed_sailings(ferry_port.timetable) { left_behind[index] += 1 }
  }

  narrator = Narrator { ferry_port, crossings: day.crossings, left_behind }
  var snapshot = Snapshot(layout.lanes.size)
  var rows = headings(layout)
  var next_snapshot = day.log[0].at.round_up(snapshot_interval)
  for entry in day.log {
    while next_snapshot < entry.at {
      rows.push(row(next_snapshot, snapshot, ""))
      next_snapshot += snapshot_interval
    }

    snapshot.apply(entry.happening)
    if shows_every_move or is_notable(entry.happening) {
      rows.push(row(entry.at, snapshot, narrator.describe(entry.happening)))
      if entry.at == next_snapshot { next_snapshot += snapshot_interval }
    }
  }

  unicode.format_table(rows, List.filled(rows[0].size - 1, Align.right))
}

fn headings(layout: Layout) -> List<List<Text>> {
  var names: List<Text> = ["Time", "Queue", "Blocked"], units: List<Text> = ["", "", "booths"]
  for index, lane in layout.lanes {
    names.push("L{index + 1}")
    units.push("{meters_text(lane.length)}m")
  }

  names.push("")
  [names, units]
}
