// Runs a script in a test, and shows its result in short forms.
import ./budget { Budget }
import ./hosts { Host, Mount, Propagation }
import ./listing
import ./model { Model }
import ./scripts { Step }
import ./simulation { Simulation, StepCount }

pub fn table_within(edit simulation: Simulation, cap: Size) -> List<Mount>? {
  if listing.is_within_cap(simulation.total(), cap) { simulation.build() } else { none }
}

// This lists a copy, since listing gives groups their numbers.
pub fn table_of(simulation: Simulation) -> List<Mount>? {
  var listed = copy simulation
  table_within(edit listed, 2_000)
}

pub data Ran { steps: List<StepCount>, table: List<Mount>? }

pub fn run(mounts: [Mount], steps: [Step]) -> Ran {
  var simulation = Simulation(Host(mounts), Budget {}), counts = List<StepCount>()
  for _ in steps { counts.push(simulation.advance(steps)) }
  Ran { steps: counts, table: table_within(edit simulation, 2_000) }
}

pub fn Ran.totals(self) -> List<Text> { @steps.map(count => "{count.total}") }

pub fn Ran.paths(self) -> Text {
  (@table else panic("it isn't listed")).map(each => each.path).join(" ")
}

pub fn Ran.propagations(self) -> List<Propagation> {
  (@table else panic("it isn't listed")).map(each => each.propagation)
}

// Each of a step's groups, as "GROUP: RECEIVERS get ADDED". A target that isn't shared has group 0.
pub fn lines_of(count: StepCount) -> List<Text> {
  count.groups.map(growth => "{growth.group else 0}: {growth.receivers} get {growth.added}")
}

// A table without the numbers of its groups, which depend on the order that they were shown in.
pub fn outline(table: [Mount]) -> List<(Int, Int?, Text, Text, Text)> {
  table.map(each => (each.id, each.parent, each.path, each.root, each.source))
}

// Returns the paths that are left, once the model has agreed on the whole table.
pub fn checked_paths(table: [Mount], script: [Step]) -> Text {
  var model = Model(table)
  for step in script { expect model.run(step).refused is none }

  // The two number their new groups in different orders.
  ran = run(table, script)
  expect ran.table.map(mounts => outline(mounts)) == outline(model.list())
  ran.paths()
}
