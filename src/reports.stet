// What a team is told of a forecast, under its cap.
part of forecasts

pub type Verdict = within_cap | above_cap | too_complex

// What a team is told.
pub data Report is Json {
  verdict: Verdict,
  posted: Nat,
  total: Nat?,  // None unless every step was counted.
  peak: Nat?,   // The same.
  refused_steps: List<Int>,
  cause: Cause?,
  steps: List<StepCount>,
  table: List<Mount>?,
}

pub fn Forecast.report(self, cap: Size) -> Report {
  claim (result.verdict is :above_cap)
    == ((@is_counted or @can_only_grow) and @total().value() > cap)
  claim (result.verdict is :within_cap) == (result.table is not none)
  claim result.table == if @is_counted and @total().value() <= cap { @table } else { none }
  claim result.steps == @steps and result.total == if @is_counted { some(@total()) } else { none }
  claim (result.cause is not none) == any at in 0..@steps.size { @is_to_blame(at, cap) }
  claim if result.cause is some(cause) {
    any at in 0..@steps.size {
      @is_to_blame(at, cap)
        and (every earlier in 0..at { not @is_to_blame(earlier, cap) })
        and cause.step == @steps[at].step
        and cause.groups == @steps[at].groups
    }
  }

  fits = is_within_cap(@total(), cap)
  table = if @is_counted and fits { @table } else { none }
  Report {
    verdict: if table is not none {
      :within_cap
    } else if (@is_counted or @can_only_grow) and not fits {
      :above_cap
    } else {
      :too_complex
    },
    posted: @posted,
    total: if @is_counted { @total() } else { none },
    peak: if @is_counted { @peak() } else { none },
    refused_steps: @steps.filter(count => count.refused is not none).map(count => count.step),
    cause: @cause(cap),
    steps: @steps,
    table,
  }
}

pub fn Forecast.peak(self) -> Nat {
  claim result.value() >= @posted.value()
  claim every count in @steps { result.value() >= count.total.value() }
  claim result == @posted or any count in @steps { result == count.total }

  var peak = copy @posted
  for count in @steps {
    if count.total.compare(peak) > 0 { peak = count.total }
  }

  peak
}

// A team is told `above_cap` just when the steps that were counted leave the total above its cap,
// and no other step could lower it. Only an unmount can (see Simulation.advance).
pub proof fn above_cap_is_certain(
  host: Host,
  script: [Step],
  budget: Budget,
  first: Size,
  cap: Size,
) {
  claim if run(host, script, first, budget) returns forecast {
    (forecast.report(cap).verdict is :above_cap)
      == (forecast.total().value() > cap
        and every step in script[forecast.steps.size..] { step is not :unmount(_) })
  }
}
