import ./samples { on_phase_one }

// Each peak's start, and its total in amps.
fn peaks_of(amps: [Int], width: Positive, count: Positive) -> List<(Int, Int)> {
  loads = on_phase_one(amps).map(load => load[0])
  find(loads, width, count).map(peak => (peak.start, peak.total / 1000))
}

test "a peak that straddles two blocks of its own length is found whole" {
  expect peaks_of([1, 1, 30, 30, 30, 30, 1, 1, 20, 20, 20, 20], 4, 1) == [(2, 120)]
}

test "a sustained load beats a taller spike" {
  expect peaks_of([0, 50, 0, 0, 20, 20, 20], 3, 1) == [(4, 60)]
}

test "later peaks don't overlap earlier ones, and a tie goes to the earliest" {
  expect peaks_of([5, 5, 9, 9, 8, 0, 4, 4], 2, 9) == [(2, 18), (0, 10), (4, 8), (6, 8)]
}

test "a dropped reading doesn't hide a peak" {
  expect peaks_of([5, 5, 5, 40, -1, 40, 5], 3, 1) == [(3, 80)]
}

test "there is no peak without a load, or in too short a log" {
  expect peaks_of([], 1, 1) == []
  expect peaks_of([-1, 0, -1], 1, 1) == []
  expect peaks_of([9, 9], 3, 1) == []
  expect peaks_of([9, 9], 2, 3) == [(0, 18)]
}
