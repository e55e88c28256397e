// Random homes, with their chargers and readings, on which the reports are compared with
// model.tests. Times are seconds since 1970, and offsets and times of day are minutes.
import json { Json }
import random { Rng }
import time
import ./samples { moment }

pub type Thousandths = Decimal(3)

const day = 86_400
pub const night_count = 3

// In the night after `evening`, the clocks go from one offset to the other when they show
// `change_at`, which counts from that evening's midnight. Lord Howe's change by half an hour, and
// Santiago's skip midnight.
pub table Place | zone: Str | evening: Str | change_at: Int | offset_before: Int
    | offset_after: Int {
  utc              | "UTC"                 | "2027-02-05" | 0   | 0    | 0
  kathmandu        | "Asia/Kathmandu"      | "2026-12-31" | 0   | 345  | 345
  berlin_spring    | "Europe/Berlin"       | "2026-03-28" | 120 | 60   | 120
  berlin_autumn    | "Europe/Berlin"       | "2026-10-24" | 180 | 120  | 60
  lord_howe_autumn | "Australia/Lord_Howe" | "2026-04-04" | 120 | 660  | 630
  santiago_spring  | "America/Santiago"    | "2026-09-05" | 0   | -240 | -180
}

// When the study's day `number` would begin if the home were on UTC. Day 1 is `evening`.
fn Place.midnight(self, number: Int) -> Int {
  moment("{@evening}T00:00:00Z").seconds() + (number - 1) * day
}

pub fn Place.date(self, number: Int) -> Text {
  "{time.date(Moment.from_seconds(@midnight(number)))}"
}

// 1970 began on a Thursday.
pub fn Place.days_since_monday(self, number: Int) -> Int { (@midnight(number) / day + 3) % 7 }

fn Place.change(self) -> Int { @midnight(2) + (@change_at - @offset_before) * 60 }

fn Place.offset_at(self, at: Int) -> Int {
  if at < @change() { @offset_before } else { @offset_after }
}

// When the clocks show this time, or jump over it. There are two answers if they repeat it.
fn Place.moments(self, number: Int, clock: Int) -> List<Int> {
  shown = @midnight(number) + clock * 60
  guesses: List<Int> = [shown - @offset_before * 60, shown - @offset_after * 60]
  real = guesses.filter(at => at + @offset_at(at) * 60 == shown)
  if real.is_empty() { [@change()] } else { real.sorted() }
}

pub fn Place.show(self, at: Int) -> Text {
  offset = @offset_at(at)
  local = time.format(Moment.from_seconds(at + offset * 60))
  "{local[..19]}{if offset < 0 { "-" } else { "+" }}{clock_text(offset.abs())}"
}

// These count from the night's midnight, so -60 is 23:00. Some places skip or repeat some of them.
pub table Hours     | plug_in: Int | leave: Int {
  overnight         | -60          | 240
  evening_only      | -180         | -60
  until_midnight    | -120         | 0
  until_the_change  | 30           | 150
  from_the_change   | 150          | 300
  within_the_change | 135          | 165
}

fn clock_text(minutes: Int) -> Text {
  "{(minutes.floor_mod(1_440) / 60).zero_pad(2)}:{minutes.floor_mod(60).zero_pad(2)}"
}

pub data Box is Json {
  name: Text,
  phases: List<Int>,
  min_amps: Thousandths,
  max_amps: Thousandths,
  restart_delay_seconds: Int,
}

pub data Vehicle is Json {
  battery_kwh: Thousandths,
  start_kwh: Thousandths,
  efficiency_percent: Int,
  phases: Int,
  max_amps: Thousandths,
  driving_kwh: List<Thousandths>,
}

pub data Reading is Json { at: Moment, amps: List<Thousandths?> }

pub data Home {
  place: Place,
  phases: Int,
  volts: Int,
  limit: Thousandths,
  interval: Int,
  hours: Hours,
  need: Thousandths,
  peak_minutes: Int,
  peak_count: Int,
  boxes: List<Box> = [],
  readings: List<Reading> = [],  // in the order that they're posted
}

// From the last time that could be `plug_in` to the next that could be `leave`.
pub fn Home.night(self, number: Int) -> (Int, Int) {
  start = @place.moments(number + 1, @hours.plug_in).reversed()[0]
  (start, @place.moments(number + 1, @hours.leave).filter(end => end >= start)[0])
}

// The body that creates its study.
pub fn Home.settings(self) -> Text {
  json.object()
    .put("name", "Random")
    .put("time_zone", @place.zone)
    .put("phases", @phases)
    .put("volts", @volts)
    .put("limit_amps", @limit)
    .put("interval_seconds", @interval)
    .put("first_day", @place.date(0))
    .put("last_day", @place.date(night_count))
    .put("plug_in", clock_text(@hours.plug_in))
    .put("leave", clock_text(@hours.leave))
    .put("need_kwh", @need)
    .finish()
}

fn one_of(edit rng: Rng, choices: [Int]) -> Int { choices[rng.below(choices.size)] }

pub fn Home.random(place: Place, hours: Hours, phases: Int, seed: u64) -> Home {
  var rng = random.new(seed)
  var home = Home {
    place,
    phases,
    volts: rng.between(110, 240),
    limit: Thousandths.units(rng.between(20_000, 40_000)),
    interval: one_of(edit rng, [45, 60, 100, 300, 900]),
    hours,
    need: Thousandths.units(rng.between(1, (hours.leave - hours.plug_in) * 50)),
    peak_minutes: one_of(edit rng, [15, 30, 75]),
    peak_count: rng.between(1, 10),
  }

  for number in 0..rng.between(2, 4) { home.boxes.push(home.random_box(edit rng, "Box {number}")) }
  for number in 0..night_count { home.readings.append(home.random_night(edit rng, number)) }
  rng.shuffle(edit home.readings)
  home
}

fn Home.random_box(self, edit rng: Rng, name: Str) -> Box {
  least = rng.between(1, 16_000)
  Box {
    name,
    phases: rng.sample(List.filled_by(@phases, at => at + 1), rng.between(1, @phases)),
    min_amps: Thousandths.units(least),
    max_amps: Thousandths.units(least + one_of(edit rng, [0, 10_001, 26_000])),
    restart_delay_seconds: @interval * rng.below(4) + rng.below(2),
  }
}

// Its battery often fills partway through a night, and its maximum is often within a milliamp of a
// charger's minimum.
pub fn Home.random_vehicle(self, seed: u64) -> Vehicle {
  var rng = random.new(seed)
  size = rng.between(1, (@hours.leave - @hours.plug_in) * 100)
  near_minimum = @boxes[rng.below(@boxes.size)].min_amps.units + rng.between(-1, 1)
  Vehicle {
    battery_kwh: Thousandths.units(size),
    start_kwh: Thousandths.units(one_of(edit rng, [0, size / 3, size - 1, size])),
    efficiency_percent: rng.between(50, 100),
    phases: rng.between(1, 3),
    max_amps: Thousandths.units(one_of(edit rng, [max(near_minimum, 1), 16_000, 50_000])),
    driving_kwh: List.filled_by(7, _ => Thousandths.units(size * rng.below(10) / 8)),
  }
}

// The log runs from a little before the night to a little after, and some readings come twice. One
// night in three loses a reading, or one phase of it, and often that's just inside or outside its
// ends.
fn Home.random_night(self, edit rng: Rng, number: Int) -> List<Reading> {
  (start, end) = @night(number)
  anywhere = start + @interval * rng.below((end - start) / @interval + 1)
  hole = one_of(edit rng, [start - @interval, start, anywhere, anywhere, end - @interval, end])
  has_hole = rng.below(3) == 0
  var readings = List<Reading>()
  for at in start - 3 * @interval..end + 3 * @interval by @interval {
    for _ in 0..one_of(edit rng, [1, 1, 1, 1, 2]) {
      var amps = List.filled_by(@phases, _ => some(@random_load(edit rng)))
      if has_hole and at == hole {
        if rng.chance(0.5) { continue }
        amps[rng.below(@phases)] = none
      }

      readings.push(Reading { at: Moment.from_seconds(at), amps })
    }
  }

  readings
}

// The same home with a logger that keeps dropping out, on one phase or on all, for up to six
// intervals at a time.
pub fn Home.with_dropouts(self, seed: u64) -> Home {
  var rng = random.new(seed), readings = copy @readings
  for number in 0..night_count {
    (start, end) = @night(number)
    for from in start..end by @interval {
      if rng.below(if from == start { 3 } else { 10 }) > 0 { continue }
      until = min(from + @interval * rng.between(1, 6), end)
      lost = rng.sample(List.filled_by(@phases, phase => phase), one_of(edit rng, [1, @phases]))
      for edit reading in readings {
        if not (from <= reading.at.seconds() < until) { continue }
        for phase in lost { reading.amps[phase] = none }
      }
    }
  }

  Home { ..self, readings }
}

// Most loads are light. Others leave a charger its minimum to within a milliamp, or are over the
// limit.
fn Home.random_load(self, edit rng: Rng) -> Thousandths {
  match rng.below(12) {
    0 | 1 =>
      @limit - @boxes[rng.below(@boxes.size)].min_amps + Thousandths.units(rng.between(-1, 1))
    2 => @limit + 5
    3 => 0
    else => Thousandths.units(rng.below(12_000))
  }
}
