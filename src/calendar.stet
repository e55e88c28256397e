// Where a study's days and nights fall. Time is counted in slots, which are the study's intervals
// since 1970, so a night has more or fewer of them when the clocks change.
import time { Date, TimeOfDay }
import tzdata
import zone { LocalTime, Zone }
import ./study { Settings }

// The slots from `start` up to, but not including, `end`.
pub data Span { start: Size, end: Size } where start <= end

pub fn Span.has(self, slot: Int) -> Bool { @start <= slot < @end }

pub fn Span.covers(self, inner: Span) -> Bool { @start <= inner.start and inner.end <= @end }

pub type Calendar { settings: Settings, local: Zone }

pub fn Calendar.new(settings: Settings) -> Calendar {
  local = tzdata.load(settings.time_zone) else panic("a study's time zone has been validated")
  Calendar { settings, local }
}

// The slot that begins at this moment, if one does.
pub fn Calendar.slot_at(self, moment: Moment) -> Int? {
  length = @settings.interval_seconds * 1_000_000
  if moment.micros() % length == 0 { moment.micros() / length } else { none }
}

pub fn Calendar.start_of(self, slot: Int) -> Moment {
  Moment.from_seconds(slot * @settings.interval_seconds)
}

// When a slot begins, in RFC 3339 with the home's offset from UTC.
pub fn Calendar.show(self, slot: Int) -> Text { @local.format("%FT%T%:z", @start_of(slot)) }

// From the start of the study's first day to the end of its last.
pub fn Calendar.period(self) -> Span {
  @span(@local.start_of_day(@settings.first_day), @local.start_of_day(next_day(@settings.last_day)))
}

// A night goes by the date of its evening, even if the car is plugged in after midnight.
pub data NightSpan { date: Date, span: Span }

// The nights between the first day and the last that are over by `now`, whether or not anything was
// logged in them.
pub fn Calendar.past_nights(self, now: Moment) -> List<NightSpan> {
  days = @settings.first_day.through(@settings.last_day)
  days[..days.size - 1]
    .map(date => NightSpan { date, span: @night_of(date) })
    .filter(night => @start_of(night.span.end) <= now)
}

const noon = TimeOfDay { hour: 12, minute: 0, second: 0, ms: 0 }

fn Calendar.night_of(self, evening: Date) -> Span {
  Settings { plug_in, leave, .. } = @settings
  morning = next_day(evening)
  (first, last) = if leave < plug_in {
    (evening, morning)
  } else if plug_in < noon {
    (morning, morning)
  } else {
    (evening, evening)
  }

  // If the clocks repeat either time, the car gets the shorter night.
  (_, start) = @earliest_and_latest(first, plug_in)
  (early_end, late_end) = @earliest_and_latest(last, leave)
  @span(start, if start <= early_end { early_end } else { late_end })
}

// When the clocks reach this time. If they skip it, that's when they jump.
fn Calendar.earliest_and_latest(self, date: Date, clock: TimeOfDay) -> (Moment, Moment) {
  match @local.to_moment(LocalTime { date, time: clock }) {
    :unique(only) => (only, only)
    :ambiguous(earlier, later) => (earlier, later)
    :skipped(before_jump, _) => {
      jump = @local.next_change(before_jump) else panic("the clocks jump over a skipped time")

      // Some zones have jumped at 00:01, which may be partway through a slot.
      next_slot = Moment.from_seconds(jump.seconds().round_up(@settings.interval_seconds))
      (next_slot, next_slot)
    }
  }
}

fn Calendar.span(self, start: Moment, end: Moment) -> Span {
  Span {
    start: @slot_at(start) else panic("a study's local times begin slots"),
    end: @slot_at(end) else panic("a study's local times begin slots"),
  }
}

fn next_day(date: Date) -> Date {
  date.plus_days(1) else panic("a study ends by the year 2999")
}
