// What one forecast may use. It's counted, and not timed, so that the same table and script always
// get the same answer.

// Its field is private, so no other module can say that the budget has run out.
pub type TooComplex { left: Budget }

pub data Budget {
  work: Int = 1_000_000_000,  // Roughly, links followed and words added.
  memory: Int = 256 << 20,  // Bytes kept while counting.
  output: Int = 48 << 20,  // Bytes of steps and table as JSON, which one change has to store.
  scratch: Int = 0,  // The part of the memory spent that's only needed until the step ends.
}

pub fn Budget.spend(edit self, work: Int = 0, memory: Int = 0, output: Int = 0, scratch: Int = 0) {
  @work -= work
  @memory -= memory + scratch
  @scratch += scratch
  @output -= output
  if @work < 0 or @memory < 0 or @output < 0 { fail TooComplex { left: self } }
}

// Walks of a tree recurse, and have to fit on the stack.
const max_height = 5_000

pub fn Budget.allow_height(self, height: Int) {
  if height > max_height { fail TooComplex { left: self } }
}

pub fn Budget.free_scratch(edit self) {
  @memory += @scratch
  @scratch = 0
}
