// Works out a forecast, which is what's saved of a table and script.
part causes, reports

import big { Nat }
import json { Json }
import ./budget { Budget, TooComplex }
import ./hosts { Host, Mount }
import ./listing { is_within_cap }
import ./scripts { Step }
import ./simulation { Growth, Remains, Simulation, StepCount, Tally }

// Only the table depends on the cap, so a forecast can be used again under another.
pub data Forecast {
  cap: Size,
  posted: Nat,             // The number of mounts before the first step.
  steps: List<StepCount>,  // Those that were counted.
  is_counted: Bool,        // Whether that's all of them.
  table: List<Mount>?,     // None if it's above the cap, or the budget ran out.

  // These two are part of a saved Lasting, which src/causes.stet reads and writes.
  lasting: List<Tally> = [],
  posted_left: Nat? = none,

  // Whether none of the uncounted steps is an unmount, so that they can't lower the total. It's
  // false in an earlier release's forecasts, which keep the verdict that they had.
  can_only_grow: Bool = false,

  is_by_totals: Bool = false,  // The last part of the Lasting.
}

pub fn run(
  take host: Host,
  script: [Step],
  cap: Size,
  take budget: Budget = Budget {},
) -> Forecast {
  claim result.cap == cap
  claim if result.table is some(mounts) { mounts.size <= cap }
  claim if result.table is some(mounts) {
    result.is_counted and mounts.size == result.total().value()
  }

  // The steps are the script's, in order, and each one's total follows from the one before.
  claim result.posted.value() == (old host).mounts.size
  claim result.steps.size <= script.size and result.is_counted == (result.steps.size == script.size)
  claim are_chained(result.posted, result.steps)

  // No mount is built unless the count is within the cap.
  claim before listing.build(_, trees, root, _, _) { trees.mounts_in(root) <= cap }

  // A table within the cap is listed, unless the budget runs out.
  claim if result.table is none and result.total().value() <= cap { has_run_out() }

  counted = count_steps(host, script, budget)
  var forecast = Forecast {
    cap,
    posted: counted.posted,
    steps: counted.steps,
    is_counted: counted.steps.size == script.size,
    can_only_grow: script[counted.steps.size..].all(step => step is not :unmount(_)),
    table: if counted.end is some(end) and is_within_cap(end.total(), cap) {
      table_of(end)
    } else {
      none
    },
  }

  forecast.write_lasting(counted.lasting)
  forecast
}

// These can only fail with TooComplex, and only the budget can make one.
spec fn has_run_out() -> Bool {
  Simulation.new failed _ or Simulation.advance failed _ or listing.build failed _
}

// What's worked out without the cap. There's no `end` if the budget ran out.
data Counted { posted: Nat, steps: List<StepCount>, lasting: Lasting, end: Simulation? }

fn count_steps(take host: Host, script: [Step], take budget: Budget) -> Counted {
  claim result.posted.value() == (old host).mounts.size
  claim result.steps.size <= script.size and are_chained(result.posted, result.steps)
  claim if result.end is some(end) {
    result.steps.size == script.size
      and end.mounts() == total_before(script.size, result.posted, result.steps)
  }

  claim if result.end is none { has_run_out() }

  // The mounts that last are known if every step was counted, and they were found or none has gone.
  claim match result.lasting {
    :all(_) => result.steps.size == script.size and not has_removed_any(result.steps)
    :found(remains) => result.steps.size == script.size and remains.steps.size == script.size
    :unknown => result.end is none or has_removed_any(result.steps)
    :old_found(_) | :old_unknown => false
  }

  claim if result.end is none and not result.steps.is_empty() { result.steps.size < script.size }

  posted = Nat.from_u64(u64(host.mounts.size))
  var steps = List<StepCount>()
  end = {
    var simulation = Simulation(host, budget)
    for at in 0..script.size {
      invariant steps.size == at and simulation.steps_run() == at and are_chained(posted, steps)
      invariant simulation.mounts() == total_before(at, posted, steps)

      steps.push(simulation.advance(script))
    }

    some(simulation)
  } catch TooComplex(_) {
    none
  }

  lasting: Lasting = if end is some(simulation) {
    find_lasting(simulation, posted, steps, budget)
  } else {
    :unknown
  }

  Counted { posted, steps, lasting, end }
}

fn table_of(take simulation: Simulation) -> List<Mount>? {
  simulation.build() catch TooComplex(_) { none }
}

spec fn total_before(at: Int, posted: Nat, steps: [StepCount]) -> Int {
  (steps.get(at - 1)?.total else posted).value()
}

spec fn are_chained(posted: Nat, steps: [StepCount]) -> Bool {
  every at, count in steps {
    count.step == at + 1 and count.follows(total_before(at, posted, steps))
  }
}

// The number of mounts after the last step that was counted.
pub fn Forecast.total(self) -> Nat {
  claim result == if @steps.is_empty() { @posted } else { @steps[@steps.size - 1].total }

  @steps.last()?.total else @posted
}

// Whether this answers the same table and script under `cap`. It doesn't if the table wasn't built
// only because the cap was lower.
pub fn Forecast.suits(self, cap: Size) -> Bool {
  not @is_counted or is_within_cap(@total(), @cap) or not is_within_cap(@total(), cap)
}

// A forecast that suits a cap reports just what a new one would.
pub proof fn reuse_changes_nothing(
  host: Host,
  script: [Step],
  budget: Budget,
  first: Size,
  second: Size,
) {
  claim if run(host, script, first, budget) returns earlier
      and run(host, script, second, budget) returns new {
    if earlier.suits(second) { earlier.report(second) == new.report(second) }
  }

  // A repeat under the same cap, or a lower one, is never worked out again.
  claim if second <= first and run(host, script, first, budget) returns earlier {
    earlier.suits(second)
  }
}
