// A group's name after its posted group, and a place where it loses a mount.
data Lost { stamps: List<Bool>, place: u8 }

fn Losses.of(edit self, lost: Lost, edit budget: Budget) -> LossId {
  var id = @add([Place(lost.place % 4)], [], edit budget)
  for stamp in lost.stamps.reversed() {
    id = @add([], [(Stamp(if stamp { 1 } else { 0 }), id)], edit budget)
  }

  id
}

fn Losses.holds(self, set: LossId, lost: Lost) -> Bool {
  var id = set
  for stamp in lost.stamps {
    id = @all[id].after(if stamp { 1 } else { 0 }) else return false
  }

  @all[id].has(Place(lost.place % 4))
}

test "a union holds just what its parts do, in any order" (parts: List<Lost>, other: Lost) {
  var losses = Losses(), budget = Budget {}, ids = List<LossId>()
  for part in parts { ids.push(losses.of(part, edit budget)) }

  union = losses.union(ids, edit budget)
  expect parts.all(part => losses.holds(union, part))
  expect losses.holds(union, other) == ids.has(losses.of(other, edit budget))

  var gathered = losses.add([], [], edit budget)
  for id in ids.reversed() { gathered = losses.union([gathered, id], edit budget) }
  expect gathered == union
}

test "two sets of 2^80 groups are joined in little time and room" {
  var losses = Losses(), budget = Budget { work: 100_000, memory: 100_000 }, sets = List<LossId>()
  for place in [Place(0), Place(1)] {
    var id = losses.add([place], [], edit budget)
    for _ in 0..80 { id = losses.add([], [(0, id), (1, id)], edit budget) }
    sets.push(id)
  }

  union = losses.union(sets, edit budget)
  stamps = List.filled_by(80, at => at % 3 == 0)
  expect losses.holds(union, Lost { stamps, place: 0 })
    and losses.holds(union, Lost { stamps, place: 1 })
  expect not losses.holds(union, Lost { stamps, place: 2 })

  budget.free_scratch()
  expect budget.memory == 100_000
}
