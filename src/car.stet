// The household's car: its battery, what it can take from a charger, and how far it's driven.
import json { Json }
import ./units { Energy, Phase, PositiveAmps }

// Energy in a battery, or taken out of one by driving.
pub type Charge = Energy where 0 <= it <= 1_000
pub type Capacity = Charge where it > 0, "must be more than 0"

// How much of the energy at the wall reaches the battery, in percent.
pub type Efficiency = Int where 50 <= it <= 100

pub type Week = List<Charge> where it.size == 7, "must have seven amounts, Monday first"

// A car as it's sent. It's apart from `Car` so that a 400 can name `start_kwh`.
pub data CarFields is Json {
  battery_kwh: Capacity,
  start_kwh: Charge,  // before the study's first night
  efficiency_percent: Efficiency,
  phases: Phase,  // how many it can charge on
  max_amps: PositiveAmps,
  driving_kwh: Week,
}

pub type Car = CarFields where it.start_kwh <= it.battery_kwh
