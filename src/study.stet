// A study of one home: what the installer enters about it.
import error
import json { Json }
import time { Date, TimeOfDay }
import tzdata
import ./car { Car }
import ./charger { Charger }
import ./units { Interval, Name, Need, Phase, PositiveAmps, Volts }

pub const max_days = 366
pub const max_readings = 4_000_000  // That's 46 days of one a second.

pub type Day = Date where 2000 <= it.year <= 2999, "must be in the years 2000 to 2999"

pub data Settings is Json {
  name: Name,
  time_zone: Text,  // an IANA name, which the days and the times of day below are in
  phases: Phase,    // how many the supply has
  volts: Volts,
  limit_amps: PositiveAmps,  // for each phase
  interval_seconds: Interval,
  first_day: Day,  // when the logger is fitted
  last_day: Day,   // when it's collected
  plug_in: TimeOfDay,
  leave: TimeOfDay,
  need_kwh: Need,
}

pub data Candidate { id: Text, charger: Charger }
pub data Study { settings: Settings, candidates: List<Candidate> = [], car: Car? = none }

// Someone whom the installer can give a key to one study.
pub type Holder = logger | homeowner
pub Holder is Json

// The owner of that key, as server/api_keys knows it. Stored keys depend on these words.
pub fn Holder.team(self, study_id: Str) -> Text {
  match self {
    :logger => "logger:{study_id}"
    :homeowner => "homeowner:{study_id}"
  }
}

// No key passes for another holder's, or for another study's.
claim every holder: Holder, other: Holder, id: Text, other_id: Text {
  if holder.team(id) == other.team(other_id) { holder == other and id == other_id }
}

// Fails with 400 unless the fields make sense together.
pub fn Settings.validate(self) {
  _ = error.check_field("time_zone", tzdata.load(@time_zone), "must be a name like Europe/Berlin")

  days = time.days_between(@first_day, @last_day) + 1
  if days < 2 { fail invalid("last_day", "must be after first_day") }
  longest = min(max_days, max_readings * @interval_seconds / 86_400)
  if days > longest {
    fail invalid("last_day", "is too late: a study at this interval covers at most {longest} days")
  }

  // A night is made of whole readings, so that none of it goes unexamined.
  for (field, clock) in [("plug_in", @plug_in), ("leave", @leave)] {
    if clock.ms_since_midnight() % (@interval_seconds * 1000) != 0 {
      fail invalid(field, "must be a multiple of interval_seconds after midnight")
    }
  }

  if @plug_in == @leave { fail invalid("leave", "must differ from plug_in") }
}

// A 400 about one field of a request.
pub fn invalid(field: Str, take reason: error.Sentence) -> error.Error {
  error.with_field(error.bad_request(reason), field)
}
