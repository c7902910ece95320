// Hands out ids for new mounts and groups as Linux does, taking the lowest that's free.

pub type Numbers { taken: Set<Int>, last: Int = 0 }

pub fn Numbers.new(taken: [Int]) -> Numbers { Numbers { taken: Set.of(taken) } }

pub fn Numbers.next(edit self) -> Int {
  @last += 1
  while @taken.has(@last) { @last += 1 }
  @last
}

test "numbers that are taken are skipped" {
  var numbers = Numbers([3, 1, 9])
  expect numbers.next() == 2 and numbers.next() == 4 and numbers.next() == 5
}
