test "the higher of two readings is kept, phase by phase" {
  var block = Block.empty()
  block.record(7, [5, none, 2])
  block.record(7, [4, 0, none])
  block.record(7, [none, none, 3])
  expected: Load = [5, 0, 3]
  expect block.loads[7] == expected and block.loads.count(load => load != unlogged) == 1
}

test "the order of readings, and sending them twice, make no difference" (loads: List<Load>) {
  var once = Block.empty(), twice = Block.empty()
  for load in loads { once.record(0, load) }
  for load in loads.reversed() + loads { twice.record(0, load) }
  expect once == twice
}
