import ./samples { date, hatchback, wallbox }

test "a night needs the next day's driving, so Sunday's needs Monday's" {
  car: Car = CarFields { ..hatchback(), driving_kwh: [1, 2, 3, 4, 5, 6, 7] }
  monday_to_sunday = date("2026-11-30").through(date("2026-12-06"))
  expect monday_to_sunday.map(evening => car.need_for(evening)) == [2, 3, 4, 5, 6, 7, 1]
}

fn taking(phases: Phase, max_amps: PositiveAmps) -> Car {
  CarFields { ..hatchback(), phases, max_amps }
}

test "a car limits a charger to its own phases and maximum, unless it can't charge at all" {
  charger = ChargerFields { ..wallbox(), phases: [3, 1, 2] }
  expect taking(2, 6).limited(charger) == ChargerFields { ..charger, phases: [3, 1], max_amps: 6 }
  expect taking(3, 40).limited(charger) == charger
  expect taking(3, 5.999).limited(charger) is none
}
