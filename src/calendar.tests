import ./samples { clock, date, home, moment }

const far_future = Moment.from_seconds(40_000_000_000)

// When the night of `evening` starts in Berlin, and how many minutes it lasts.
fn in_berlin(evening: Str, plug_in: Str, leave: Str) -> (Text, Int) {
  calendar = Calendar(Settings {
    ..home(),
    time_zone: "Europe/Berlin",
    plug_in: clock(plug_in),
    leave: clock(leave),
  })

  span = calendar.night_of(date(evening))
  (calendar.show(span.start), (span.end - span.start) * 15)
}

test "a night goes by the date of its evening" {
  expect in_berlin("2027-02-01", "22:00", "06:00") == ("2027-02-01T22:00:00+01:00", 480)
  expect in_berlin("2027-02-01", "00:30", "04:30") == ("2027-02-02T00:30:00+01:00", 240)
  expect in_berlin("2027-02-01", "18:00", "23:00") == ("2027-02-01T18:00:00+01:00", 300)
  expect in_berlin("2027-02-01", "18:00", "00:00") == ("2027-02-01T18:00:00+01:00", 360)
}

test "a night is an hour shorter or longer when the clocks change" {
  expect in_berlin("2027-03-27", "22:00", "06:00").1 == 420
  expect in_berlin("2027-10-30", "22:00", "06:00").1 == 540
}

test "a time that the clocks skip or repeat gives the shorter night" {
  expect in_berlin("2027-03-27", "02:30", "06:00") == ("2027-03-28T03:30:00+02:00", 150)
  expect in_berlin("2027-03-27", "02:15", "02:45").1 == 0
  expect in_berlin("2027-10-30", "02:30", "06:00") == ("2027-10-31T02:30:00+01:00", 210)
  expect in_berlin("2027-10-30", "22:00", "02:30").1 == 270
}

test "a night is listed once it's over" {
  calendar = Calendar(home())
  expect calendar.past_nights(moment("2027-02-02T00:59:59Z")).is_empty()
  expect calendar.past_nights(moment("2027-02-02T01:00:00Z")).size == 1
  expect calendar.past_nights(far_future).map(night => "{night.date}")
    == ["2027-02-01", "2027-02-02", "2027-02-03"]
}

test "only a whole multiple of the interval begins a slot" {
  calendar = Calendar(home())
  expect calendar.slot_at(moment("1970-01-01T06:15:00+05:45")) == 2
  expect calendar.slot_at(moment("2027-02-01T00:15:00.001Z")) is none
}

// `span` relies on this.
test "since 2000, every zone is a whole number of quarter hours from UTC" {
  for name in tzdata.names() {
    local = tzdata.load(name) else panic("it's listed")
    var at = moment("1999-12-30T00:00:00Z")
    while at < moment("2040-01-01T00:00:00Z") {
      expect local.offset_at(at).seconds % 900 == 0
      at = local.next_change(at) else break
    }
  }
}

test "any zone's nights and days can be worked out, around each change of its clocks" {
  for time_zone in tzdata.names() {
    local = tzdata.load(time_zone) else panic("it's listed")
    var at = moment("2000-01-05T00:00:00Z")
    while local.next_change(at) is some(change) and change < moment("2030-01-01T00:00:00Z") {
      at = change
      (first_day, last_day) = (time.date(at - 24h), time.date(at + 24h))
      calendar = Calendar { settings: Settings { ..home(), first_day, last_day }, local }
      expect calendar.period().start < calendar.period().end
      expect calendar.past_nights(far_future).size == 2
    }
  }
}
