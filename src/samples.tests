// Vehicles and lanes for the other tests.
import ./lanes { LanePlan }
import ./traffic { Vehicle }
import ./units { Length, Seconds }

pub fn car(number: Size, arrives: Seconds = 0, check_in: Seconds = 10) -> Vehicle {
  Vehicle { number, type_index: 0, length: 5, arrives, check_in }
}

pub fn truck(number: Size, arrives: Seconds = 0, check_in: Seconds = 10) -> Vehicle {
  Vehicle { number, type_index: 1, length: 18, arrives, check_in }
}

pub fn car_lane(length: Length) -> LanePlan { LanePlan { length, takes: [0] } }
pub fn truck_lane(length: Length) -> LanePlan { LanePlan { length, takes: [1] } }
pub fn shared_lane(length: Length) -> LanePlan { LanePlan { length, takes: [0, 1] } }
