// A slow, plain version of a replay and a peak, written from the spec's words. It calls nothing of
// the program's. Loads are whole amps, a minute apart, and none where they weren't logged.

pub type Level = Int where 0 <= it <= 30
pub type Wires = first | third | last_two | all_three

pub data Box { wires: Wires, least: Level, extra: Level, delay_seconds: u8 }

pub fn Box.phases(self) -> List<Int> {
  match @wires {
    :first => [1]
    :third => [3]
    :last_two => [2, 3]
    :all_three => [1, 2, 3]
  }
}

pub fn Box.min_amps(self) -> Int { @least + 1 }
pub fn Box.max_amps(self) -> Int { @least + 1 + @extra }

pub data Expected { amps: List<Int> = [], watt_minutes: Int = 0, interruptions: Int = 0 }

// Tries each current from the top down, and counts the restart delay down to nothing.
pub fn charge(box: Box, limit: Int, minutes: [List<Int?>]) -> Expected {
  var expected = Expected {}, was_on = false, seconds_to_wait = 0
  for minute in minutes {
    var amps = box.max_amps()
    while amps > 0 and box.phases().any(phase => (minute[phase - 1] else limit) + amps > limit) {
      amps -= 1
    }

    if amps < box.min_amps() or seconds_to_wait > 0 { amps = 0 }
    if was_on and amps == 0 {
      seconds_to_wait = box.delay_seconds
      if box.phases().all(phase => minute[phase - 1] is not none) { expected.interruptions += 1 }
    }

    seconds_to_wait -= 60
    was_on = amps > 0
    expected.amps.push(amps)
    expected.watt_minutes += amps * 230 * box.phases().size
  }

  expected
}

// The highest total of any ten minutes in a row.
pub fn busiest_ten(minutes: [List<Int?>], phase: Int) -> Int {
  var highest = 0
  for start in 0..=minutes.size - 10 {
    highest = max(highest, minutes[start..start + 10].sum(minute => minute[phase - 1] else 0))
  }

  highest
}
