// Values that several files of tests start from.
import time { Date, TimeOfDay }
import ./study { Settings }

pub fn date(text: Str) -> Date { Date.parse(text) else panic("that isn't a date") }

pub fn clock(text: Str) -> TimeOfDay { TimeOfDay.parse(text) else panic("that isn't a time") }

// Three nights of two hours each, which are over before a scene begins.
pub fn home() -> Settings {
  Settings {
    name: "12 Elm Road",
    time_zone: "UTC",
    phases: 3,
    volts: 230,
    limit_amps: 25,
    interval_seconds: 900,
    first_day: date("2027-02-01"),
    last_day: date("2027-02-04"),
    plug_in: clock("23:00"),
    leave: clock("01:00"),
    need_kwh: 7,
  }
}
