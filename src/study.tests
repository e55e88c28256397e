import ./samples { clock, date, home }

// The field that `validate` objects to, or "" if there is none.
fn bad_field(settings: Settings) -> Text {
  settings.validate() catch e { return error.field_of(e) }
  ""
}

test "settings have to make sense together" {
  expect bad_field(home()) == ""
  expect bad_field(Settings { ..home(), time_zone: "Mars/Olympus" }) == "time_zone"
  expect bad_field(Settings { ..home(), last_day: date("2027-02-01") }) == "last_day"
  expect bad_field(Settings { ..home(), last_day: date("2027-01-01") }) == "last_day"
  expect bad_field(Settings { ..home(), plug_in: clock("23:10") }) == "plug_in"
  expect bad_field(Settings { ..home(), leave: clock("01:00:00.001") }) == "leave"
  expect bad_field(Settings { ..home(), leave: clock("23:00") }) == "leave"
}

test "a study lasts at most 366 days, or 46 at a reading a second" {
  expect bad_field(Settings { ..home(), last_day: date("2028-02-01") }) == ""
  expect bad_field(Settings { ..home(), last_day: date("2028-02-02") }) == "last_day"
  fast = Settings { ..home(), interval_seconds: 1 }
  expect bad_field(Settings { ..fast, last_day: date("2027-03-18") }) == ""
  expect bad_field(Settings { ..fast, last_day: date("2027-03-19") }) == "last_day"
}
