// What one forecast may use. It's counted, and not timed, so that the same table and script always
// get the same answer.

pub data TooComplex {}

pub data Budget {
  work: Int = 1_000_000_000,  // Roughly, links followed and words added.
  memory: Int = 256 << 20,  // Bytes kept while counting.
  output: Int = 48 << 20,  // Bytes of steps and table as JSON, which one change has to store.
  scratch: Int = 0,  // The part of the memory spent that's only needed until the step ends.
}

pub fn Budget.spend(edit self, work: Int = 0, memory: Int = 0, output: Int = 0, scratch: Int = 0) {
  @work -= work
  @memory -= memory + scratch
  @scratch += scratch
  @output -= output
  if @work < 0 or @memory < 0 or @output < 0 { fail TooComplex {} }
}

pub fn Budget.free_scratch(edit self) {
  @memory += @scratch
  @scratch = 0
}
