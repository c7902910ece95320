// What one forecast may use. It's counted, and not timed, so that the same table and script always
// get the same answer.

pub data TooComplex {}

pub data Budget {
  work: Int = 1_000_000_000,  // Roughly, links followed and words added.
  memory: Int = 256 << 20,    // Bytes kept while counting.
  output: Int = 48 << 20,     // Bytes of steps and table as JSON, which one change has to store.
}

pub fn Budget.spend(edit self, work: Int = 0, memory: Int = 0, output: Int = 0) {
  @work -= work
  @memory -= memory
  @output -= output
  if @work < 0 or @memory < 0 or @output < 0 { fail TooComplex {} }
}
