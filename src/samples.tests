// Vehicles, lanes, scores and ports for the other tests, and a way to read a table.
import ./contest { Contest }
import ./day { Sailing, Timetable }
import ./lanes { LanePlan }
import ./scores { Score }
import ./significance { Strictness }
import ./terminal { Approach, Booths, Layout }
import ./traffic { Vehicle }
import ./units { Length, Seconds }

pub fn car(number: Size, arrives: Seconds = 0, check_in: Seconds = 10) -> Vehicle {
  Vehicle { number, type_index: 0, length: 5, arrives, check_in }
}

pub fn truck(number: Size, arrives: Seconds = 0, check_in: Seconds = 10) -> Vehicle {
  Vehicle { number, type_index: 1, length: 18, arrives, check_in }
}

pub fn car_lane(length: Length) -> LanePlan { LanePlan { length, takes: [0], shared_by: 1 } }
pub fn truck_lane(length: Length) -> LanePlan { LanePlan { length, takes: [1], shared_by: 1 } }
pub fn shared_lane(length: Length) -> LanePlan { LanePlan { length, takes: [0, 1], shared_by: 2 } }

pub fn layout_of(lanes: List<LanePlan>, booths: Booths = 1, approach: Approach = 10) -> Layout {
  Layout { name: "A", booths, approach, lanes, loading: :first_come }
}

// The same ferry leaves at each of these times.
pub fn timetable_of(
  times: [Seconds],
  deck: List<LanePlan>,
  cutoff: Seconds = 0,
  loading: Seconds = 0,
) -> Timetable {
  Timetable {
    sailings: times.map(departs => Sailing {
      loads_from: departs - loading,
      departs,
      ferry: "Tern",
      deck,
    }),
    cutoff,
  }
}

// A layout's scores, if every day goes the same way.
pub fn steady_days(
  count: Size,
  left_behind: Size,
  stranded: Size = 0,
  road_time: Seconds = 0,
) -> List<Score> {
  List.filled(count, Score { left_behind, stranded, road_time })
}

// The layouts are named a, b, c and d.
pub fn contest_of(scores_by_layout: [List<Score>], strictness: Strictness) -> Contest {
  names: List<Text> = ["a", "b", "c", "d"]
  Contest { names: copy names[..scores_by_layout.size], scores_by_layout, strictness }
}

// A morning at a small port, where the second layout has room for more trucks.
pub const small_port: [u8] = embed "../test/cases/small_port.json"

// README.md's port, where one layout keeps the road clear and another leaves fewer behind.
pub const otter_bay: [u8] = embed "../ports/otter-bay.json"

// Replaces each of these pieces of a port's text, in turn.
pub fn port_with(original: [u8], changes: [(Text, Text)]) -> List<u8> {
  var source = copy original
  for (old_text, new_text) in changes {
    if not source.contains(old_text) { panic("the port has the text that's to be replaced") }
    source = source.replace(old_text, new_text)
  }

  source
}

pub fn small_port_with(old_text: Str, new_text: Str) -> List<u8> {
  port_with(small_port, [(old_text, new_text)])
}

// Returns the lines of a report, without the padding that lines up its tables.
pub fn rows_of(report: Str) -> List<Text> {
  report.lines().map(line => line.words().list().join(" "))
}
