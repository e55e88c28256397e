// A missing reading matters in two ways, which are kept apart by name:
// - A *gap* is one on any of the supply's phases. It keeps the night from being judged.
// - A *dropout* is one on a phase that the charger uses. It also hides what the charger did.
//
// Claims use the spec functions and code uses the others, so that one slip can't change both.
import ./charger { Charger }
import ./units { Load, Phase }

pub spec fn is_gap(supply_phases: Phase, load: Load) -> Bool {
  any phase in 0..supply_phases { load[phase] is none }
}

pub spec fn has_gap(supply_phases: Phase, loads: [Load]) -> Bool {
  any load in loads { is_gap(supply_phases, load) }
}

pub fn lacks_supply_reading(supply_phases: Phase, load: Load) -> Bool {
  claim result == is_gap(supply_phases, load)

  load[..supply_phases].any(amps => amps is none)
}

pub spec fn is_dropout(charger: Charger, load: Load) -> Bool {
  any phase in charger.phases { load[phase - 1] is none }
}

pub spec fn has_dropout_before(charger: Charger, loads: [Load], end: Int) -> Bool {
  any at, load in loads { at < end and is_dropout(charger, load) }
}

pub fn lacks_charger_reading(charger: Charger, load: Load) -> Bool {
  claim result == is_dropout(charger, load)

  charger.phases.any(phase => load[phase - 1] is none)
}
