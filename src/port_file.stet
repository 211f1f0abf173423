// Reads the planner's description of her port, and refuses one that couldn't give a fair trial.
import json { Json }
import system
import ./day { Sailing, Timetable }
import ./lanes { LanePlan, shared_by_counts_only }
import ./loading { Policy }
import ./names { NameKey, key_of }
import ./terminal { Approach, Booths, Layout }
import ./traffic {
  CheckIn, Flow, Percent, Rate, Share, Traffic, TypeIndex, Vehicle, VehicleType, Weight,
}
import ./units { Length, Seconds, TimeOfDay, longest_day, minute }

pub data Port { name: Text, traffic: Traffic, timetable: Timetable, layouts: List<Layout> }
  where layouts.size >= 2

pub data InvalidPort { message: Text }

pub InvalidPort is Shown {
  fn text(self) -> LogLine { system.unquoted_line(@message) }
}

type Name = Text
  where not it.is_blank(), "can't be blank",
    not it.char_list().any(c => c.is_unsafe_to_print()), "can't have control characters"

type Minutes = Int where 0 <= it <= longest_day / minute

data PortEntry is Json {
  name: Name,
  vehicle_types: List<TypeEntry>,
  traffic: List<FlowEntry>,
  daily_swing_percent: Percent = 0,
  ferries: List<FerryEntry>,
  cutoff_minutes: Minutes = 0,
  layouts: List<LayoutEntry>,
} where layouts.size >= 2, "needs at least two layouts to compare"

data TypeEntry { name: Name, length_m: Length, check_in_seconds: CheckIn }

data FlowEntry { from: TimeOfDay, to: TimeOfDay, per_hour: Rate, mix: Map<Text, Weight> }
  where from.seconds < to.seconds, "must end after it starts",
    mix.size > 0, "needs a type of vehicle in its mix"

data FerryEntry {
  name: Name,
  deck: List<LaneEntry>,
  departs: List<TimeOfDay>,
  loading_minutes: Minutes = 0,
}

// A lane with no `takes` is open to every type.
data LaneEntry { length_m: Length, takes: List<Text>? }

data LayoutEntry {
  name: Name,
  booths: Booths,
  approach_m: Approach,
  lanes: List<LaneEntry>,
  loading: Policy = :first_come,
}

spec fn Port.has_lanes_for(self, vehicle: Vehicle) -> Bool {
  every layout in @layouts { layout.has_lane_for(vehicle) }
}

pub fn read(source: [u8]) -> Port {
  // Any vehicle that may come has a lane in every layout, and is in time for a ferry that can carry
  // it.
  claim if succeeds {
    every vehicle: Vehicle {
      if result.traffic.may_bring(vehicle) {
        result.has_lanes_for(vehicle)
          and result.timetable.has_ferry_for(vehicle)
          and vehicle.arrives < result.timetable.closes()
      }
    }
  }

  // No sailing is lost by leaving before anyone could have come.
  claim if succeeds {
    every sailing in result.timetable.sailings { result.traffic.is_under_way_by(sailing.departs) }
  }

  // Only the types that come count as sharing a holding lane or a deck lane.
  claim if succeeds {
    (every layout in result.layouts {
      shared_by_counts_only(layout.lanes, result.traffic.types_that_come())
    })
      and every sailing in result.timetable.sailings {
        shared_by_counts_only(sailing.deck, result.traffic.types_that_come())
      }
  }

  entry = json.decode_strict<PortEntry>(source) catch e { fail InvalidPort { message: "{e}" } }
  refuse_repeats("vehicle types", entry.vehicle_types.map(each => Text(each.name)))
  refuse_repeats("layouts", entry.layouts.map(each => Text(each.name)))

  catalog = TypeCatalog(entry.vehicle_types)
  flows = entry.traffic.map(flow => catalog.flow(flow))
  expected = Traffic { types: catalog.types, flows, daily_swing: entry.daily_swing_percent }
  builder = Builder {
    catalog,
    coming: expected.types_that_come(),
    traffic_starts: expected.starts(),
  }

  described = Port {
    name: entry.name,
    traffic: expected,
    timetable: builder.timetable(entry.ferries, cutoff: entry.cutoff_minutes * minute),
    layouts: entry.layouts.map(layout => builder.layout(layout)),
  }

  described.check_lanes_and_ferries()
  described
}

fn refuse_repeats(what: Str, names: [Text]) {
  var seen = Set<NameKey>()
  for name in names {
    key = key_of(name)
    if seen.has(key) {
      fail InvalidPort { message: "two {what} are named \"{name}\"" }
    }

    seen.add(key)
  }
}

// The port's vehicle types, and where to find each by its name.
type TypeCatalog { types: List<VehicleType>, positions: Map<NameKey, TypeIndex> }

fn TypeCatalog.new(entries: [TypeEntry]) -> TypeCatalog {
  types = entries.map(each => {
    VehicleType { name: each.name, length: each.length_m, check_in: each.check_in_seconds }
  })

  var positions = Map<NameKey, TypeIndex>()
  for position, entry in entries { positions[key_of(entry.name)] = position }
  TypeCatalog { types, positions }
}

fn TypeCatalog.find(self, name: Str) -> TypeIndex {
  @positions.get(key_of(name))
    else fail InvalidPort { message: "there's no vehicle type named \"{name}\"" }
}

fn TypeCatalog.flow(self, entry: FlowEntry) -> Flow {
  var mix = List<Share>()
  for name, weight in entry.mix {
    type_index = @find(name)
    if mix.any(share => share.type_index == type_index) {
      fail InvalidPort { message: "a mix names \"{@types[type_index].name}\" twice" }
    }

    mix.push(Share { type_index, weight })
  }

  // The order of a JSON object's names means nothing, so it mustn't change the result.
  mix.sort_by(share => share.type_index)
  Flow { from: entry.from.seconds, to: entry.to.seconds, per_hour: entry.per_hour, mix }
}

fn TypeCatalog.taken_by(self, lane: LaneEntry) -> List<TypeIndex> {
  listed = lane.takes else return @positions.values()
  var takes = List<TypeIndex>()
  for name in listed { takes.push_unique(@find(name)) }
  takes
}

// Builds the layouts and the timetable, which both depend on the port's traffic.
type Builder { catalog: TypeCatalog, coming: Set<TypeIndex>, traffic_starts: Seconds? }

fn Builder.lanes(self, entries: [LaneEntry]) -> List<LanePlan> {
  claim if succeeds { shared_by_counts_only(result, @coming) }

  entries.map(entry => LanePlan(entry.length_m, @catalog.taken_by(entry), @coming))
}

fn Builder.layout(self, entry: LayoutEntry) -> Layout {
  claim if succeeds { shared_by_counts_only(result.lanes, @coming) }

  Layout {
    name: entry.name,
    booths: entry.booths,
    approach: entry.approach_m,
    lanes: @lanes(entry.lanes),
    loading: entry.loading,
  }
}

fn Builder.timetable(self, ferries: [FerryEntry], cutoff: Seconds) -> Timetable {
  claim if succeeds {
    every sailing in result.sailings { shared_by_counts_only(sailing.deck, @coming) }
  }

  claim if succeeds and @traffic_starts is some(start) {
    every sailing in result.sailings { start < sailing.departs }
  }

  var sailings = List<Sailing>()
  for ferry in ferries {
    deck = @lanes(ferry.deck)
    for time in ferry.departs {
      // This comes first, since it's the likelier cause of the other refusals.
      @check_traffic_starts_before(time)
      loads_from = ferry.starts_loading(time)
      sailings.push(Sailing { loads_from, departs: time.seconds, ferry: ferry.name, deck })
    }
  }

  timetable_for_one_berth(sailings, cutoff)
}

fn Builder.check_traffic_starts_before(self, departs: TimeOfDay) {
  if @traffic_starts is some(start) and departs.seconds <= start {
    fail InvalidPort {
      message: "the {departs} sailing leaves before any traffic, which starts at {TimeOfDay { seconds: start }}. Times after midnight go on from 24:00",
    }
  }
}

fn FerryEntry.starts_loading(self, departs: TimeOfDay) -> Seconds {
  Seconds.of(departs.seconds - @loading_minutes * minute)
    else fail InvalidPort { message: "the {departs} sailing would start loading before 00:00" }
}

// Puts the sailings in order. There has to be at least one, and they have to take turns.
fn timetable_for_one_berth(take sailings: List<Sailing>, cutoff: Seconds) -> Timetable {
  if sailings.is_empty() { fail InvalidPort { message: "no ferry ever departs" } }
  sailings.sort_by(sailing => sailing.departs)
  for index in 1..sailings.size {
    if sailings[index].can_follow(sailings[index - 1]) { continue }
    first = TimeOfDay { seconds: sailings[index - 1].departs }
    second = TimeOfDay { seconds: sailings[index].departs }
    fail InvalidPort {
      message: "the {first} and {second} sailings need the berth at the same time",
    }
  }

  Timetable { sailings, cutoff }
}

// Every flow is checked, even one with 0 an hour, since the planner may turn that on.
fn Port.check_lanes_and_ferries(self) {
  claim if succeeds {
    every vehicle: Vehicle {
      if @traffic.may_bring(vehicle) {
        @has_lanes_for(vehicle) and @timetable.has_ferry_for(vehicle)
      }
    }
  }

  for flow in @traffic.flows {
    for share in flow.mix {
      @check_lanes(share.type_index)
      @check_ferry(share.type_index, until: flow.to)
    }
  }
}

// A vehicle with no lane would block a booth all day.
fn Port.check_lanes(self, type_index: TypeIndex) {
  claim if succeeds {
    every vehicle: Vehicle {
      if vehicle.type_index == type_index and vehicle.is_true_to_type(@traffic.types) {
        @has_lanes_for(vehicle)
      }
    }
  }

  VehicleType { name, length, .. } = @traffic.types[type_index]
  for layout in @layouts {
    if not layout.lanes.any(lane => lane.suits(type_index, length)) {
      fail InvalidPort {
        message: "layout \"{layout.name}\" has no lane that can take a {name} of {length} m",
      }
    }
  }
}

// A vehicle with no ferry would be stranded without ever missing a sailing.
fn Port.check_ferry(self, type_index: TypeIndex, until: Seconds) {
  claim if succeeds {
    every vehicle: Vehicle {
      if vehicle.type_index == type_index
          and vehicle.arrives < until
          and vehicle.is_true_to_type(@traffic.types) {
        @timetable.has_ferry_for(vehicle)
      }
    }
  }

  VehicleType { name, length, .. } = @traffic.types[type_index]
  has_ferry = @timetable.sailings.any(sailing => {
    @timetable.late_from(sailing) >= until and sailing.can_carry(type_index, length)
  })

  if not has_ferry {
    fail InvalidPort {
      message: "a {name} may arrive until {TimeOfDay { seconds: until }}, which isn't in time for any ferry that can carry it",
    }
  }
}
