import ./samples { clock, date, home, moment }

const far_future = Moment.from_seconds(40_000_000_000)

// When the night of `evening` starts in Berlin, and how many minutes it lasts.
fn in_berlin(evening: Str, plug_in: Str, leave: Str) -> (Text, Int) {
  calendar = Calendar(Settings {
    ..home(),
    time_zone: "Europe/Berlin",
    plug_in: clock(plug_in),
    leave: clock(leave),
  })

  span = calendar.night_of(date(evening))
  (calendar.show(span.start), (span.end - span.start) * 15)
}

test "a night goes by the date of its evening" {
  expect in_berlin("2027-02-01", "22:00", "06:00") == ("2027-02-01T22:00:00+01:00", 480)
  expect in_berlin("2027-02-01", "00:30", "04:30") == ("2027-02-02T00:30:00+01:00", 240)
  expect in_berlin("2027-02-01", "18:00", "23:00") == ("2027-02-01T18:00:00+01:00", 300)
  expect in_berlin("2027-02-01", "18:00", "00:00") == ("2027-02-01T18:00:00+01:00", 360)
}

test "a night is an hour shorter or longer when the clocks change" {
  expect in_berlin("2027-03-27", "22:00", "06:00").1 == 420
  expect in_berlin("2027-10-30", "22:00", "06:00").1 == 540
}

test "a time that the clocks skip comes when they jump" {
  expect in_berlin("2027-03-27", "02:30", "06:00") == ("2027-03-28T03:00:00+02:00", 180)
  expect in_berlin("2027-03-27", "22:00", "02:00").1 == 240
  expect in_berlin("2027-03-27", "02:15", "02:45").1 == 0
}

test "a time that the clocks repeat gives the shorter night" {
  expect in_berlin("2027-10-30", "02:15", "02:45") == ("2027-10-31T02:15:00+01:00", 30)
  expect in_berlin("2027-10-30", "02:30", "06:00") == ("2027-10-31T02:30:00+01:00", 210)
  expect in_berlin("2027-10-30", "22:00", "02:30").1 == 270
}

test "a night is listed once it's over" {
  calendar = Calendar(home())
  expect calendar.past_nights(moment("2027-02-02T00:59:59Z")).is_empty()
  expect calendar.past_nights(moment("2027-02-02T01:00:00Z")).size == 1
  expect calendar.past_nights(far_future).map(night => "{night.date}")
    == ["2027-02-01", "2027-02-02", "2027-02-03"]
}

test "only a whole multiple of the interval begins a slot" {
  calendar = Calendar(home())
  expect calendar.slot_at(moment("1970-01-01T06:15:00+05:45")) == 2
  expect calendar.slot_at(moment("2027-02-01T00:15:00.001Z")) is none
}

// `span` relies on this.
test "since 2000, every zone is a whole number of quarter hours from UTC" {
  for name in tzdata.names() {
    local = tzdata.load(name) else panic("it's listed")
    var at = moment("1999-12-30T00:00:00Z")
    while at < moment("2040-01-01T00:00:00Z") {
      expect local.offset_at(at).seconds % 900 == 0
      at = local.next_change(at) else break
    }
  }
}

test "any zone's nights and days can be worked out, around each change of its clocks" {
  for time_zone in tzdata.names() {
    local = tzdata.load(time_zone) else panic("it's listed")
    var at = moment("2000-01-05T00:00:00Z")
    while local.next_change(at) is some(change) and change < moment("2030-01-01T00:00:00Z") {
      at = change
      (first_day, last_day) = (time.date(at - 24h), time.date(at + 24h))
      calendar = Calendar { settings: Settings { ..home(), first_day, last_day }, local }
      expect calendar.period().start < calendar.period().end
      expect calendar.past_nights(far_future).size == 2
    }
  }
}

const quarters_per_day = 96

// What the home's clocks show as a slot of 15 minutes begins, in quarter hours since 1970.
fn shown_at(local: Zone, slot: Int) -> Int {
  slot + local.offset_at(Moment.from_seconds(slot * 900)).seconds / 900
}

// The slots near `change` at which the clocks show this time, or have just jumped over it.
fn slots_reaching(local: Zone, change: Int, shown: Int) -> List<Int> {
  List.filled_by(80, step => change - 40 + step).filter(slot => {
    shown_at(local, slot) == shown or shown_at(local, slot - 1) < shown < shown_at(local, slot)
  })
}

fn time_of_day(shown: Int) -> TimeOfDay {
  TimeOfDay.from_ms_since_midnight(shown % quarters_per_day * 900_000)
}

// A zone and a slot for each way that clocks have changed: at what time of day, and by how much.
fn kinds_of_change() -> List<(Zone, Int)> {
  var kinds = Map<(Int, Int), (Zone, Int)>()
  for name in tzdata.names() {
    local = tzdata.load(name) else panic("it's listed")
    var at = moment("2000-01-05T00:00:00Z")
    while local.next_change(at) is some(change) and change < moment("2030-01-01T00:00:00Z") {
      (before, after) = (local.offset_at(at).seconds, local.offset_at(change).seconds)
      kinds[((change.seconds() + before) % 86_400, after - before)] =
        (local, change.seconds() / 900)
      at = change
    }
  }

  kinds.values()
}

test "a night is the shortest stretch from the clocks reaching plug_in to their reaching leave" {
  for (local, change) in kinds_of_change() {
    around = shown_at(local, change - 1)
    for plug_in in around - 10..around + 10 {
      evening = time.date(Moment.from_seconds(plug_in * 900) - 12h)
      starts = slots_reaching(local, change, plug_in)
      for leave in plug_in + 1..=around + 10 {
        settings = Settings { ..home(), plug_in: time_of_day(plug_in), leave: time_of_day(leave) }
        night = Calendar { settings, local }.night_of(evening)
        ends = slots_reaching(local, change, leave)
        expect starts.has(night.start) and ends.has(night.end)
        lengths = starts.flat_map(start => ends.map(end => end - start))
        expect lengths.filter(length => length >= 0).min() == night.end - night.start
      }
    }
  }
}
