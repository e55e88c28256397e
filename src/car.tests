import ./samples { date, hatchback }

test "a night needs the next day's driving, so Sunday's needs Monday's" {
  car = CarFields { ..hatchback(), driving_kwh: [1, 2, 3, 4, 5, 6, 7] }
  monday_to_sunday = date("2026-11-30").through(date("2026-12-06"))
  expect monday_to_sunday.map(evening => car.need_for(evening)) == [2, 3, 4, 5, 6, 7, 1]
}
