// Reads the planner's description of her port, and refuses one that couldn't give a fair trial.
import json { Json }
import system
import ./day { Sailing, Timetable }
import ./lanes { LanePlan, count_only }
import ./loading { Policy }
import ./names { NameKey, key_of }
import ./terminal { Approach, Booths, Layout }
import ./traffic {
  CheckIn, Flow, Percent, Rate, Share, Traffic, TypeIndex, Vehicle, VehicleType, Weight,
}
import ./units { Length, Seconds, TimeOfDay, longest_day, minute }

pub data Port { name: Text, traffic: Traffic, timetable: Timetable, layouts: List<Layout> }
  where layouts.size >= 2

pub data InvalidPort { message: Text }

pub InvalidPort is Shown {
  fn text(self) -> LogLine { system.unquoted_line(@message) }
}

type Name = Text
  where not it.is_blank(), "can't be blank",
    not it.char_list().any(c => c.is_unsafe_to_print()), "can't have control characters"

type Minutes = Int where 0 <= it <= longest_day / minute

data PortEntry is Json {
  name: Name,
  vehicle_types: List<TypeEntry>,
  traffic: List<FlowEntry>,
  daily_swing_percent: Percent = 0,
  ferries: List<FerryEntry>,
  cutoff_minutes: Minutes = 0,
  layouts: List<LayoutEntry>,
} where layouts.size >= 2, "needs at least two layouts to compare"

data TypeEntry { name: Name, length_m: Length, check_in_seconds: CheckIn }

data FlowEntry { from: TimeOfDay, to: TimeOfDay, per_hour: Rate, mix: Map<Text, Weight> }
  where from.seconds < to.seconds, "must end after it starts",
    mix.size > 0, "needs a type of vehicle in its mix"

data FerryEntry {
  name: Name,
  deck: List<LaneEntry>,
  departs: List<TimeOfDay>,
  loading_minutes: Minutes = 0,
}

// A lane with no `takes` is open to every type.
data LaneEntry { length_m: Length, takes: List<Text>? }

data LayoutEntry {
  name: Name,
  booths: Booths,
  approach_m: Approach,
  lanes: List<LaneEntry>,
  loading: Policy = :first_come,
}

// The vehicle has a lane in every layout, and is in time for a ferry that can carry it.
spec fn Port.serves(self, vehicle: Vehicle) -> Bool {
  @timetable.has_ferry_for(vehicle) and every layout in @layouts { layout.has_lane_for(vehicle) }
}

spec fn Port.serves_all(self, flow: Flow, type_index: Int) -> Bool {
  every vehicle: Vehicle {
    if vehicle.type_index == type_index
        and vehicle.arrives < flow.to
        and vehicle.is_true_to_type(@traffic.types) {
      @serves(vehicle)
    }
  }
}

pub fn read(source: [u8]) -> Port {
  claim if succeeds {
    every vehicle: Vehicle {
      if result.traffic.may_bring(vehicle) {
        result.serves(vehicle) and vehicle.arrives < result.timetable.closes()
      }
    }
  }

  // No sailing is lost by leaving before anyone could have come.
  claim if succeeds {
    every sailing in result.timetable.sailings { result.traffic.is_under_way_by(sailing.departs) }
  }

  // Only the types that come count as sharing a holding lane or a deck lane.
  claim if succeeds {
    (every layout in result.layouts { count_only(layout.lanes, result.traffic.types_that_come()) })
      and every sailing in result.timetable.sailings {
        count_only(sailing.deck, result.traffic.types_that_come())
      }
  }

  entry = json.decode_strict<PortEntry>(source) catch e { fail InvalidPort { message: "{e}" } }
  type_names = index_names("vehicle types", entry.vehicle_types.map(each => Text(each.name)))
  _ = index_names("layouts", entry.layouts.map(each => Text(each.name)))

  types = entry.vehicle_types.map(each => {
    VehicleType { name: each.name, length: each.length_m, check_in: each.check_in_seconds }
  })

  flows = entry.traffic.map(flow => flow.resolve(types, type_names))
  expected = Traffic { types, flows, daily_swing: entry.daily_swing_percent }
  coming = expected.types_that_come()
  described = Port {
    name: entry.name,
    traffic: expected,
    timetable: entry.timetable(type_names, coming, expected.starts()),
    layouts: entry.layouts.map(layout => layout.resolve(type_names, coming)),
  }

  described.check_all_served()
  described
}

// Each name's position in its list.
type NameIndex { positions: Map<NameKey, Size> }

// Refuses a name that's repeated.
fn index_names(what: Str, names: [Text]) -> NameIndex {
  var positions = Map<NameKey, Size>()
  for position, name in names {
    key = key_of(name)
    if positions.has(key) {
      fail InvalidPort { message: "two {what} are named \"{name}\"" }
    }

    positions[key] = position
  }

  NameIndex { positions }
}

fn find_type(type_names: NameIndex, name: Str) -> TypeIndex {
  type_names.positions.get(key_of(name))
    else fail InvalidPort { message: "there's no vehicle type named \"{name}\"" }
}

fn FlowEntry.resolve(self, types: [VehicleType], type_names: NameIndex) -> Flow {
  var mix = List<Share>()
  for name, weight in @mix {
    type_index = find_type(type_names, name)
    if mix.any(share => share.type_index == type_index) {
      fail InvalidPort { message: "a mix names \"{types[type_index].name}\" twice" }
    }

    mix.push(Share { type_index, weight })
  }

  // The order of a JSON object's names means nothing, so it mustn't change the result.
  mix.sort_by(share => share.type_index)
  Flow { from: @from.seconds, to: @to.seconds, per_hour: @per_hour, mix }
}

fn LaneEntry.resolve(self, type_names: NameIndex, coming: Set<TypeIndex>) -> LanePlan {
  listed = @takes else return LanePlan(@length_m, type_names.positions.values(), coming)
  var takes = List<TypeIndex>()
  for name in listed { takes.push_unique(find_type(type_names, name)) }
  LanePlan(@length_m, takes, coming)
}

fn resolve_lanes(
  lanes: [LaneEntry],
  type_names: NameIndex,
  coming: Set<TypeIndex>,
) -> List<LanePlan> {
  claim if succeeds { count_only(result, coming) }

  lanes.map(lane => lane.resolve(type_names, coming))
}

fn LayoutEntry.resolve(self, type_names: NameIndex, coming: Set<TypeIndex>) -> Layout {
  claim if succeeds { count_only(result.lanes, coming) }

  lanes = resolve_lanes(@lanes, type_names, coming)
  Layout { name: @name, booths: @booths, approach: @approach_m, lanes, loading: @loading }
}

fn PortEntry.timetable(
  self,
  type_names: NameIndex,
  coming: Set<TypeIndex>,
  traffic_starts: Seconds?,
) -> Timetable {
  claim if succeeds {
    every sailing in result.sailings { count_only(sailing.deck, coming) }
  }

  claim if succeeds and traffic_starts is some(start) {
    every sailing in result.sailings { start < sailing.departs }
  }

  var sailings = List<Sailing>()
  for ferry in @ferries {
    deck = resolve_lanes(ferry.deck, type_names, coming)
    for time in ferry.departs {
      // This comes first, since it's the likelier cause of the other refusals.
      if traffic_starts is some(start) and time.seconds <= start {
        fail InvalidPort {
          message: "the {time} sailing leaves before any traffic, which starts at {TimeOfDay { seconds: start }}. Times after midnight go on from 24:00",
        }
      }

      loads_from = Seconds.of(time.seconds - ferry.loading_minutes * minute)
        else fail InvalidPort { message: "the {time} sailing would start loading before 00:00" }
      sailings.push(Sailing { loads_from, departs: time.seconds, ferry: ferry.name, deck })
    }
  }

  if sailings.is_empty() { fail InvalidPort { message: "no ferry ever departs" } }
  sailings.sort_by(sailing => sailing.departs)
  for index in 1..sailings.size {
    if sailings[index].can_follow(sailings[index - 1]) { continue }
    first = TimeOfDay { seconds: sailings[index - 1].departs }
    second = TimeOfDay { seconds: sailings[index].departs }
    fail InvalidPort {
      message: "the {first} and {second} sailings need the berth at the same time",
    }
  }

  Timetable { sailings, cutoff: @cutoff_minutes * minute }
}

fn Port.check_all_served(self) {
  claim if succeeds {
    every vehicle: Vehicle {
      if @traffic.may_bring(vehicle) { @serves(vehicle) }
    }
  }

  for flow in @traffic.flows {
    for share in flow.mix { @check_served(flow, share.type_index) }
  }
}

// A vehicle with no lane would block a booth all day, and one with no ferry would be stranded
// without ever missing a sailing. Either would make the figures meaningless.
fn Port.check_served(self, flow: Flow, type_index: TypeIndex) {
  claim if succeeds { @serves_all(flow, type_index) }

  VehicleType { name, length, .. } = @traffic.types[type_index]
  for layout in @layouts {
    if not layout.lanes.any(lane => lane.suits(type_index, length)) {
      fail InvalidPort {
        message: "layout \"{layout.name}\" has no lane that can take a {name} of {length} m",
      }
    }
  }

  has_ferry = @timetable.sailings.any(sailing => {
    @timetable.late_from(sailing) >= flow.to and sailing.can_carry(type_index, length)
  })

  if not has_ferry {
    until = TimeOfDay { seconds: flow.to }
    fail InvalidPort {
      message: "a {name} may arrive until {until}, which isn't in time for any ferry that can carry it",
    }
  }
}
