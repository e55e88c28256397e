// Sustained peaks: the stretches in which one phase's average load is highest. A stretch may begin
// at any reading, so the clock's hours play no part.
import ./units { Amps }

pub type Positive = Int where it >= 1

// A stretch that begins at reading `start`, and whose readings add up to `total` milliamps.
pub data Peak { start: Int, total: Int }

// A missing reading adds nothing. Skipping its stretch instead would let one dropped reading hide a
// peak.
pub spec fn total_at(loads: [Amps?], width: Int, start: Int) -> Int {
  loads[start..start + width].sum(load => load?.units else 0)
}

// The total of every stretch of `width` readings, by where it starts.
fn rolling_totals(loads: [Amps?], width: Positive) -> List<Int> {
  claim result.size == max(loads.size - width + 1, 0)
  claim every start, total in result { total == total_at(loads, width, start) }

  var totals = List<Int>()
  if loads.size < width { return totals }
  var total = loads[..width].sum(load => load?.units else 0)
  totals.push(total)
  for next in width..loads.size {
    invariant total == total_at(loads, width, next - width)

    total += (loads[next]?.units else 0) - (loads[next - width]?.units else 0)
    totals.push(total)
  }

  totals
}

spec fn is_clear_of(peaks: [Peak], width: Int, start: Int) -> Bool {
  every peak in peaks { start + width <= peak.start or peak.start + width <= start }
}

// The highest stretch that overlaps none of `taken`, and of equal ones the earliest.
fn highest_left(totals: [Int], width: Positive, taken: [Peak]) -> Peak? {
  claim if result is some(peak) {
    0 <= peak.start < totals.size
      and peak.total == totals[peak.start]
      and is_clear_of(taken, width, peak.start)
  }

  claim every start, total in totals {
    if is_clear_of(taken, width, start) { total <= (result?.total else 0) }
  }

  claim if result is some(peak) {
    every start in 0..peak.start {
      if is_clear_of(taken, width, start) { totals[start] < peak.total }
    }
  }

  var best: Peak? = none
  for start, total in totals {
    if total > (best?.total else 0) and taken.all(peak => (start - peak.start).abs() >= width) {
      best = Peak { start, total }
    }
  }

  best
}

// Up to `count` stretches of `width` readings, highest first. One with no load at all isn't a peak.
pub fn find(loads: [Amps?], width: Positive, count: Positive) -> List<Peak> {
  claim result.size <= count
  claim every peak in result {
    0 <= peak.start <= loads.size - width and peak.total == total_at(loads, width, peak.start)
  }

  // No stretch is higher than the first peak, wherever it begins.
  claim every start in 0..=loads.size - width {
    total_at(loads, width, start) <= (result.first()?.total else 0)
  }

  // Each peak is the highest stretch that doesn't overlap those before it.
  claim every rank, peak in result { is_clear_of(result[..rank], width, peak.start) }
  claim every rank, peak in result {
    every start in 0..=loads.size - width {
      if is_clear_of(result[..rank], width, start) { total_at(loads, width, start) <= peak.total }
    }
  }

  // A tie goes to the earliest.
  claim every rank, peak in result {
    every start in 0..peak.start {
      if is_clear_of(result[..rank], width, start) { total_at(loads, width, start) < peak.total }
    }
  }

  // There are fewer than `count` only if no other stretch has any load.
  claim every start in 0..=loads.size - width {
    if result.size < count and is_clear_of(result, width, start) {
      total_at(loads, width, start) <= 0
    }
  }

  totals = rolling_totals(loads, width)
  var peaks = List<Peak>()
  while peaks.size < count {
    invariant if peaks.size > 0 {
      every total in totals { total <= peaks[0].total }
    }

    peaks.push(highest_left(totals, width, peaks) else break)
  }

  peaks
}
