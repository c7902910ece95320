// Works out a forecast, which is what's saved of a table and script.
part reports

import big { Nat }
import json { Json }
import ./budget { Budget, TooComplex }
import ./hosts { Host, Mount }
import ./listing { is_within_cap }
import ./scripts { Step }
import ./simulation { Growth, Simulation, StepCount, Tally }

// Only the table depends on the cap, so a forecast can be used again under another.
pub data Forecast {
  cap: Size,
  posted: Nat,             // The number of mounts before the first step.
  steps: List<StepCount>,  // Those that were counted.
  is_counted: Bool,        // Whether that's all of them.
  table: List<Mount>?,     // None if it's above the cap, or the budget ran out.

  // Each step's counts, less the mounts that later steps unmount. It's empty if none were
  // unmounted, or the budget ran out.
  lasting: List<Tally> = [],

  // How many of the posted mounts are in the result. It's none if the budget ran out, and in an
  // earlier release's forecasts, which keep the cause that they had.
  posted_left: Nat? = none,

  // Whether none of the uncounted steps is an unmount, so that they can't lower the total. It's
  // false in an earlier release's forecasts, which keep the verdict that they had.
  can_only_grow: Bool = false,

  // Whether the budget ran out before the mounts that last were known, so that a cause goes by the
  // totals alone. An earlier release's forecasts don't say.
  is_by_totals: Bool = false,
}

pub fn run(
  take host: Host,
  script: [Step],
  cap: Size,
  take budget: Budget = Budget {},
) -> Forecast {
  claim result.cap == cap
  claim if result.table is some(mounts) { mounts.size <= cap }
  claim if result.table is some(mounts) {
    result.is_counted and mounts.size == result.total().value()
  }

  // The steps are the script's, in order, and each one's total follows from the one before.
  claim result.posted.value() == (old host).mounts.size
  claim result.steps.size <= script.size and result.is_counted == (result.steps.size == script.size)
  claim are_chained(result.posted, result.steps)

  // No mount is built unless the count is within the cap.
  claim before listing.build(_, trees, root, _, _) { trees.mounts_in(root) <= cap }

  // A table within the cap is listed, unless the budget runs out.
  claim if result.table is none and result.total().value() <= cap { has_run_out() }

  counted = count_steps(host, script, budget)
  Forecast {
    cap,
    posted: counted.posted,
    steps: counted.steps,
    is_counted: counted.steps.size == script.size,
    lasting: counted.lasting,
    posted_left: counted.posted_left,
    can_only_grow: script[counted.steps.size..].all(step => step is not :unmount(_)),
    is_by_totals: counted.posted_left is none,
    table: if counted.end is some(end) and is_within_cap(end.total(), cap) {
      table_of(end)
    } else {
      none
    },
  }
}

// These can only fail with TooComplex, and only the budget can make one.
spec fn has_run_out() -> Bool {
  Simulation.new failed _ or Simulation.advance failed _ or listing.build failed _
}

// What's worked out without the cap. There's no `end` if the budget ran out.
data Counted {
  posted: Nat,
  steps: List<StepCount>,
  lasting: List<Tally>,
  posted_left: Nat?,
  end: Simulation?,
}

fn count_steps(take host: Host, script: [Step], take budget: Budget) -> Counted {
  claim result.posted.value() == (old host).mounts.size
  claim result.steps.size <= script.size and are_chained(result.posted, result.steps)
  claim if result.end is some(end) {
    result.steps.size == script.size
      and end.mounts() == total_before(script.size, result.posted, result.steps)
  }

  claim if result.end is none { has_run_out() }

  // The mounts that last are known if every step was counted, and they were found or none has gone.
  claim result.lasting.is_empty() or result.lasting.size == result.steps.size
  claim if not result.steps.is_empty() {
    (result.posted_left is not none)
      == (result.steps.size == script.size
        and (not result.lasting.is_empty() or not has_removed_any(result.steps)))
  }

  posted = Nat.from_u64(u64(host.mounts.size))
  var steps = List<StepCount>()
  end = {
    var simulation = Simulation(host, budget)
    for at in 0..script.size {
      invariant steps.size == at and simulation.steps_run() == at and are_chained(posted, steps)
      invariant simulation.mounts() == total_before(at, posted, steps)

      steps.push(simulation.advance(script))
    }

    some(simulation)
  } catch TooComplex(_) {
    none
  }

  has_removed = steps.any(count => not count.removed.is_zero())
  lasting = if has_removed and end is some(simulation) {
    lasting_of(simulation, budget)
  } else {
    []
  }

  posted_left: Nat? = if not has_removed and end is not none {
    posted
  } else {
    lasting.first().map(first => first.total.checked_sub(first.added) else panic("it's a part"))
  }

  Counted { posted, steps, lasting, posted_left, end }
}

// This has a whole budget of its own, so that it can't keep a table from being listed.
fn lasting_of(simulation: Simulation, whole: Budget) -> List<Tally> {
  var budget = copy whole
  simulation.lasting(edit budget) catch TooComplex(_) { [] }
}

fn table_of(take simulation: Simulation) -> List<Mount>? {
  simulation.build() catch TooComplex(_) { none }
}

spec fn has_removed_any(steps: [StepCount]) -> Bool {
  any count in steps { count.removed.value() > 0 }
}

spec fn total_before(at: Int, posted: Nat, steps: [StepCount]) -> Int {
  (steps.get(at - 1)?.total else posted).value()
}

spec fn are_chained(posted: Nat, steps: [StepCount]) -> Bool {
  every at, count in steps {
    count.step == at + 1 and count.follows(total_before(at, posted, steps))
  }
}

// The number of mounts after the last step that was counted.
pub fn Forecast.total(self) -> Nat {
  claim result == if @steps.is_empty() { @posted } else { @steps[@steps.size - 1].total }

  @steps.last()?.total else @posted
}

// Whether this answers the same table and script under `cap`. It doesn't if the table wasn't built
// only because the cap was lower.
pub fn Forecast.suits(self, cap: Size) -> Bool {
  not @is_counted or is_within_cap(@total(), @cap) or not is_within_cap(@total(), cap)
}

// A forecast that suits a cap reports just what a new one would.
pub proof fn reuse_changes_nothing(
  host: Host,
  script: [Step],
  budget: Budget,
  first: Size,
  second: Size,
) {
  claim if run(host, script, first, budget) returns earlier
      and run(host, script, second, budget) returns new {
    if earlier.suits(second) { earlier.report(second) == new.report(second) }
  }

  // A repeat under the same cap, or a lower one, is never worked out again.
  claim if second <= first and run(host, script, first, budget) returns earlier {
    earlier.suits(second)
  }
}

// What the step at `at` answers for, which is only the mounts that last, where those are known.
fn Forecast.tally(self, at: Int) -> Tally {
  require 0 <= at < @steps.size

  @lasting.get(at) else Tally { added: @steps[at].added, total: @steps[at].total }
}

// The first step that's to blame. There's none if the total is within `cap`, or if only the posted
// table is.
fn Forecast.culprit(self, cap: Size) -> Int? {
  claim if result is some(at) { 0 <= at < @steps.size and @is_to_blame(at, cap) }
  claim every at in 0..(result else @steps.size) { not @is_to_blame(at, cap) }
  claim if @is_posted_above(cap) and result is none {
    every at in 0..@steps.size { @tally(at).added.value() == 0 }
  }

  if @is_posted_above(cap) { return @largest_step() }

  var culprit: Int? = none
  for at in reverse 0..@steps.size {
    tally = @tally(at)
    if is_within_cap(tally.total, cap) { break }
    if not tally.added.is_zero() { culprit = at }
  }

  culprit
}

// Whether the posted mounts that are left are known to be above `cap` by themselves.
fn Forecast.is_posted_above(self, cap: Size) -> Bool {
  @posted_left is some(left) and not is_within_cap(left, cap)
}

// The earliest of the steps that have the most mounts left, unless none has any.
fn Forecast.largest_step(self) -> Int? {
  claim @is_largest(result, @steps.size)

  var largest: Int? = none, most = Nat.zero()
  for at in 0..@steps.size {
    // `largest` is the answer for the steps so far.
    invariant @is_largest(largest, at)
    invariant most.value() == if largest is some(step) { @tally(step).added.value() } else { 0 }

    added = @tally(at).added
    if added.compare(most) > 0 {
      largest = at
      most = added
    }
  }

  largest
}

// The same, of the first `count` steps.
spec fn Forecast.is_largest(self, step: Int?, count: Int) -> Bool {
  if step is some(at) {
    0 <= at < count
      and @tally(at).added.value() > 0
      and (every other in 0..count { @tally(other).added.value() <= @tally(at).added.value() })
      and every earlier in 0..at { @tally(earlier).added.value() < @tally(at).added.value() }
  } else {
    every other in 0..count { @tally(other).added.value() == 0 }
  }
}

// Going by their tallies, a step that added mounts is to blame if the total never came back within
// `cap`. But if the posted mounts are above it by themselves, only those that added most are.
spec fn Forecast.is_to_blame(self, at: Int, cap: Int) -> Bool {
  0 <= at < @steps.size
    and @tally(at).added.value() > 0
    and if @posted_left is some(left) and left.value() > cap {
      every other in 0..@steps.size { @tally(other).added.value() <= @tally(at).added.value() }
    } else {
      every later in at..@steps.size { @tally(later).total.value() > cap }
    }
}
