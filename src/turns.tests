import sim

test "a forecast that panics ends as failed, so that it isn't tried forever" {
  sim.allow_panics(1)
  expect work_out("not a question", 10) is :failed
}
