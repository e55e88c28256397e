// Values that several files of tests start from.
import time { Date, TimeOfDay }
import ./car { Car, CarFields }
import ./charger { Charger, ChargerFields }
import ./study { Settings }
import ./units { Amps, Current, Load }

pub fn date(text: Str) -> Date { Date.parse(text) else panic("that isn't a date") }

pub fn clock(text: Str) -> TimeOfDay { TimeOfDay.parse(text) else panic("that isn't a time") }

// Three nights of two hours each, which are over before a scene begins.
pub fn home() -> Settings {
  Settings {
    name: "12 Elm Road",
    time_zone: "UTC",
    phases: 3,
    volts: 230,
    limit_amps: 25,
    interval_seconds: 900,
    first_day: date("2027-02-01"),
    last_day: date("2027-02-04"),
    plug_in: clock("23:00"),
    leave: clock("01:00"),
    need_kwh: 7,
  }
}

// A 7 kW charger on phase 1, which restarts at once.
pub fn wallbox() -> Charger {
  ChargerFields {
    name: "Wallbox",
    phases: [1],
    min_amps: 6,
    max_amps: 32,
    restart_delay_seconds: 0,
  }
}

// A car that makes a long trip on Saturdays.
pub fn hatchback() -> Car {
  CarFields {
    battery_kwh: 40,
    start_kwh: 10,
    efficiency_percent: 100,
    phases: 3,
    max_amps: 16,
    driving_kwh: [5, 5, 5, 5, 8, 30, 4],
  }
}

// Loads of so many amps on phase 1, and none on the others. A negative number is a missing reading.
pub fn on_phase_one(amps: [Int]) -> List<Load> {
  amps.map(each_one => [Amps.of(Current(each_one)), some(Amps(0)), some(Amps(0))])
}

pub fn moment(text: Str) -> Moment { time.parse(text) else panic("that isn't a timestamp") }
