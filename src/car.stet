// The household's car: its battery, what it can take from a charger, and how far it's driven.
import json { Json }
import time { Date }
import ./charger { Charger, ChargerFields }
import ./units { Energy, Phase, PositiveAmps }

// Energy in a battery, or taken out of one by driving.
pub type Charge = Energy where 0 <= it <= 1_000
pub type Capacity = Charge where it > 0, "must be more than 0"

// How much of the energy at the wall reaches the battery, in percent.
pub type Efficiency = Int where 50 <= it <= 100

pub type Week = List<Charge> where it.size == 7, "must have seven amounts, Monday first"

// A car as it's sent. Its route narrows it to a `Car`, so that a 400 can name `start_kwh`.
pub data CarFields is Json {
  battery_kwh: Capacity,
  start_kwh: Charge,  // before the study's first night
  efficiency_percent: Efficiency,
  phases: Phase,  // how many it can charge on
  max_amps: PositiveAmps,
  driving_kwh: Week,
}

pub type Car = CarFields where it.start_kwh <= it.battery_kwh

// What the night of this date has to cover, which is the next day's driving.
pub fn Car.need_for(self, evening: Date) -> Charge {
  claim result == @driving_kwh[if evening.weekday() == 7 { 0 } else { evening.weekday() }]

  @driving_kwh[evening.weekday() % 7]  // Weekdays count from 1, and the list from 0.
}

// The same car, if it were driven this much on every day of the week.
pub fn Car.driven_daily(self, amount: Charge) -> Car {
  claim every day in result.driving_kwh { day == amount }
  claim result == CarFields { ..self, driving_kwh: result.driving_kwh }

  CarFields { ..self, driving_kwh: List.filled(7, amount) }
}

// The charger on just the phases that this car uses.
pub fn Car.connected_to(self, charger: Charger) -> Charger {
  claim result.phases == charger.phases[..min(@phases, charger.phases.size)]
  claim result == ChargerFields { ..charger, phases: result.phases }

  ChargerFields { ..charger, phases: copy charger.phases.first_items(@phases) }
}

// The charger as this car limits it, to the car's phases and the lower of their two maximums. It's
// none if that's below the charger's minimum, so that the car can't charge at all.
pub fn Car.limited(self, charger: Charger) -> Charger? {
  claim (result is none) == (@max_amps < charger.min_amps)
  claim if result is some(used) {
    used.max_amps == min(charger.max_amps, @max_amps)
      and used == ChargerFields { ..@connected_to(charger), max_amps: used.max_amps }
  }

  max_amps = min(charger.max_amps, @max_amps)
  if max_amps < charger.min_amps { return none }
  ChargerFields { ..@connected_to(charger), max_amps }
}

// The whole watt-hours that the battery gains from so many at the wall.
pub spec fn gain(car: Car, watt_hours: Int) -> Int { watt_hours * car.efficiency_percent / 100 }

// One night that the car spends at a charger.
pub data Stay { car: Car, arrive_kwh: Charge, need_kwh: Charge } where arrive_kwh <= car.battery_kwh

// The fewest whole watt-hours at the wall that fill the battery.
pub fn Stay.energy_to_fill(self) -> Energy {
  claim result >= 0
  claim @arrive_kwh.units + gain(@car, result.units) == @car.battery_kwh.units
  claim every less in 0..result.units {
    @arrive_kwh.units + gain(@car, less) < @car.battery_kwh.units
  }

  room = @car.battery_kwh - @arrive_kwh
  Energy.units((room.units * 100).ceil_div(@car.efficiency_percent))
}

// The battery's charge once this much has come from the wall.
pub fn Stay.charge_after(self, energy: Energy) -> Charge {
  require 0 <= energy <= @energy_to_fill()
  claim result.units == @arrive_kwh.units + gain(@car, energy.units)
  claim @arrive_kwh <= result <= @car.battery_kwh

  @arrive_kwh + Energy.units(energy.units * @car.efficiency_percent / 100)
}
