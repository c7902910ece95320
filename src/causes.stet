// Finds the step that's to blame for a total above the cap. A step only answers for those of its
// mounts that last to the end of the script, so the cause depends on what's known of those.
part of forecasts

pub data Cause is Json {
  step: Int,
  groups: List<Growth>,
  by_totals: Bool? = none,  // It's true, or is left out.
}

// What's known of the mounts that last.
type Lasting =
  | all(posted: Nat)  // No step removed any, so the steps' own counts hold.
  | found(Remains)    // Some were removed, and the rest were counted by the step that made them.
  | unknown           // The budget ran out, in the steps or in looking for the rest.

  // Only earlier releases saved these two, whose reports have to stay as they were.
  | old_found(List<Tally>)  // Like `found`, without the number of posted mounts that are left.
  | old_unknown             // The cause went by the totals, and didn't say so.

// There's no cause if the total is within `cap`, or if only posted mounts are to blame.
fn Forecast.cause(self, cap: Size) -> Cause? {
  lasting = @read_lasting()
  at = try match lasting {
    :all(posted) => culprit(posted, tallies_of(@steps), cap)
    :found(remains) => culprit(remains.posted, remains.steps, cap)
    :old_found(tallies) => first_past_cap(tallies, cap)
    :unknown | :old_unknown => first_past_cap(tallies_of(@steps), cap)
  }

  by_totals: Bool? = if lasting is :unknown { true } else { none }
  Cause { step: @steps[at].step, groups: @steps[at].groups, by_totals }
}

fn tallies_of(steps: [StepCount]) -> List<Tally> {
  steps.map(count => Tally { added: count.added, total: count.total })
}

// `posted` is the number of posted mounts that are left. If those are above the cap by themselves,
// no step took the total past it.
fn culprit(posted: Nat, tallies: [Tally], cap: Size) -> Int? {
  if is_within_cap(posted, cap) { first_past_cap(tallies, cap) } else { largest_step(tallies) }
}

// The first step that added mounts and left the total above `cap` for good.
fn first_past_cap(tallies: [Tally], cap: Size) -> Int? {
  claim if result is some(at) { is_past_for_good(tallies, at, cap) }
  claim every at in 0..(result else tallies.size) { not is_past_for_good(tallies, at, cap) }

  var first: Int? = none
  for at, tally in reverse tallies {
    if is_within_cap(tally.total, cap) { break }
    if not tally.added.is_zero() { first = at }
  }

  first
}

spec fn is_past_for_good(tallies: [Tally], at: Int, cap: Int) -> Bool {
  0 <= at < tallies.size
    and tallies[at].added.value() > 0
    and every later in at..tallies.size { tallies[later].total.value() > cap }
}

// The earliest of the steps that have the most mounts left, unless none has any.
fn largest_step(tallies: [Tally]) -> Int? {
  claim is_largest(tallies, result)

  var largest: Int? = none, most = Nat.zero()
  for at, tally in tallies {
    // `largest` is the answer for the steps so far.
    invariant is_largest(tallies[..at], largest)
    invariant most.value() == if largest is some(step) { tallies[step].added.value() } else { 0 }

    if tally.added.compare(most) > 0 {
      largest = at
      most = tally.added
    }
  }

  largest
}

spec fn is_largest(tallies: [Tally], step: Int?) -> Bool {
  if step is some(at) {
    0 <= at < tallies.size
      and tallies[at].added.value() > 0
      and (every other in tallies { other.added.value() <= tallies[at].added.value() })
      and every earlier in 0..at { tallies[earlier].added.value() < tallies[at].added.value() }
  } else {
    every other in tallies { other.added.value() == 0 }
  }
}

// `end` has run the whole script, with these counts. The search has a `whole` budget of its own, so
// that it can't keep a table from being listed.
fn find_lasting(end: Simulation, posted: Nat, steps: [StepCount], whole: Budget) -> Lasting {
  if steps.all(count => count.removed.is_zero()) { return :all(posted) }

  var budget = copy whole
  :found(end.remains(edit budget) catch TooComplex(_) { return :unknown })
}

// Three releases each added a field to say this, and every forecast is saved in those fields. No
// code but these two functions knows what they mean.
fn Forecast.write_lasting(edit self, take lasting: Lasting) {
  (@posted_left, @lasting, @is_by_totals) = match take lasting {
    :all(posted) => (some(posted), List<Tally>(), false)
    :found(Remains { posted, steps }) => (some(posted), steps, false)
    :unknown => (none, [], true)
    :old_found(tallies) => (none, tallies, false)
    :old_unknown => (none, [], false)
  }
}

fn Forecast.read_lasting(self) -> Lasting {
  has_tallies = not @steps.is_empty() and @lasting.size == @steps.size
  match (@posted_left, has_tallies) {
    (some(posted), false) => :all(posted)
    (some(posted), true) => :found(Remains { posted, steps: @lasting })
    (none, true) => :old_found(@lasting)
    (none, false) => if @is_by_totals { :unknown } else { :old_unknown }
  }
}

// The rest says what a cause has to be. It reads the saved fields for itself, so that it checks
// `read_lasting` too.

// Going by their tallies, a step that added mounts is to blame if the total never came back within
// `cap`. But if the posted mounts are above it by themselves, only those that added most are.
spec fn Forecast.is_to_blame(self, at: Int, cap: Int) -> Bool {
  0 <= at < @steps.size
    and @tally(at).added.value() > 0
    and if @posted_left is some(left) and left.value() > cap {
      every other in 0..@steps.size { @tally(other).added.value() <= @tally(at).added.value() }
    } else {
      every later in at..@steps.size { @tally(later).total.value() > cap }
    }
}

// What the step at `at` answers for, which is only the mounts that last, where those were counted.
spec fn Forecast.tally(self, at: Int) -> Tally {
  require 0 <= at < @steps.size

  if @lasting.size == @steps.size { return @lasting[at] }
  Tally { added: @steps[at].added, total: @steps[at].total }
}

// A cause names a step that has mounts in the result, unless it says that it goes by the totals.
pub proof fn cause_is_true_or_marked(
  host: Host,
  script: [Step],
  budget: Budget,
  first: Size,
  cap: Size,
) {
  claim if run(host, script, first, budget) returns forecast
      and forecast.report(cap).cause is some(cause) {
    if forecast.is_counted and forecast.mounts_left_by(cause.step) is some(left) {
      cause.by_totals is none and left > 0
    } else {
      cause.by_totals == true
    }
  }
}

// How many of a step's mounts are left, if they were counted or no step has removed any.
spec fn Forecast.mounts_left_by(self, step: Int) -> Int? {
  if @lasting.get(step - 1) is some(tally) { return tally.added.value() }
  if has_removed_any(@steps) { return none }
  @steps.get(step - 1)?.added.value()
}

spec fn has_removed_any(steps: [StepCount]) -> Bool {
  any count in steps { count.removed.value() > 0 }
}
