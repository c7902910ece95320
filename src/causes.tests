import ./hosts { Propagation }
import ./samples { bind, mount, move, peer, rbind, root_mount, self_binds, slave_of, unmount }
import ./worlds { Draw, random_step, short_budgets, small_world, step_or_make }

test "a refusal names the step that crossed the cap for good, and its groups" {
  script = self_binds(3) + [unmount("/3"), unmount("/none"), rbind("/", "/x"), rbind("/", "/y")]
  report = report_on(script, 10)
  expect json.encode(report.cause)
    == `{"step":6,"groups":[{"group":7,"receivers":"6","added":"36"}]}`
  expect report.refused_steps == [5]
}

test "a posted table can itself be above the cap" {
  host = Host([root_mount(:private), mount(2, 1, "/a", :private), mount(3, 1, "/b", :private)])
  unchanged = run(host, [], 1).report(1)
  expect unchanged.verdict == :above_cap and unchanged.cause is none
  expect run(host, [unmount("/a"), bind("/b", "/c")], 1).report(1).cause?.step == 2
}

// Seven mounts, of which six are in /big.
fn big_under(propagation: Propagation, inside: Propagation = :private) -> Host {
  inner = List.filled_by(5, at => mount(at + 3, 2, "/big/{at}", inside))
  Host([root_mount(propagation), mount(2, 1, "/big", :private)] + inner)
}

fn cause_of(host: Host, script: [Step], cap: Size) -> Int? {
  report = run(host, script, cap).report(cap)
  expect report.verdict == :above_cap
  report.cause?.step
}

test "if the posted mounts are above the cap by themselves, the step that grew most is the cause" {
  host = Host([root_mount(:private), mount(2, 1, "/a", :private), mount(3, 2, "/a/k", :private)])
  script = [bind("/x", "/y"), rbind("/a", "/b"), rbind("/a", "/c")]
  expect run(host, script, 2).steps.map(count => "{count.total}") == ["4", "6", "8"]
  expect cause_of(host, script, 2) == 2 and cause_of(host, script, 3) == 1

  // Only the mounts that are left count, whether a step made them or they were posted.
  expect cause_of(host, script + [unmount("/b/k")], 2) == 3
  expect cause_of(host, script + [unmount("/a/k")], 2) == 1
}

test "a cause that goes by the totals, or an earlier release's, isn't the step that grew most" {
  host = Host([root_mount(peer(7)), mount(2, 1, "/a", :private)])
  expect run(host, self_binds(40), 1, Budget { memory: 100_000 }).report(1).cause?.step == 1

  forecast = run(host, self_binds(3), 1)
  expect forecast.report(1).cause?.step == 3
  expect Forecast { ..forecast, posted_left: none }.report(1).cause?.step == 1
}

test "a step whose mounts have all been unmounted isn't the cause" {
  script = [rbind("/big", "/a"), rbind("/big", "/b"), unmount("/a")]
  expect cause_of(big_under(:private), script, 10) == 2
  expect cause_of(big_under(:private), [bind("/x", "/a"), unmount("/a")], 5) is none
}

test "a step that only grew with mounts that have been unmounted isn't the cause" {
  script = [rbind("/big", "/a"), bind("/x", "/y"), bind("/x", "/big/z"), unmount("/a")]
  expect cause_of(big_under(peer(1), inside: slave_of(1)), script, 13) == 3
}

test "a step is still the cause when its mounts have been moved" {
  moves = [move("/a", "/b/in"), move("/b", "/c"), bind("/x", "/d"), unmount("/d")]
  expect cause_of(big_under(:private), [rbind("/big", "/a"), bind("/x", "/b")] + moves, 10) == 1
}

test "each release's forecast keeps the cause that it had, by the fields that it saved" {
  // /a is unmounted again, and /c is the largest copy. The posted mounts are above the cap.
  script = [rbind("/big", "/a"), bind("/x", "/b"), rbind("/big", "/c"), unmount("/a")]
  today = run(big_under(:private), script, 5)
  Forecast { cap, posted, steps, is_counted, table, lasting, posted_left, .. } = today
  first = Forecast { cap, posted, steps, is_counted, table }
  (saved, step) = each(
    (first, 1),
    (Forecast { ..first, lasting }, 2),
    (Forecast { ..first, lasting, posted_left }, 3),
    (today, 3),
  )

  cause = saved.report(5).cause
  expect cause?.step == step and cause?.by_totals is none
}

fn compare_causes_with_model(seed: u64, draw: Draw = random_step) {
  (table, script, model) = small_world(seed, draw)
  forecast = run(Host(table), script, 1)
  for cap in 1..=model.size() {
    cause = forecast.report(cap).cause
    expect cause?.step == model.cause(cap) and cause?.by_totals is none
  }
}

test "the cause is the step that the model blames, under every cap" (seed: u64) {
  compare_causes_with_model(seed)
}

test "the cause is the step that the model blames, in 1,000 fixed worlds" {
  set_time_limit(5m)
  for seed in 0..1_000 { compare_causes_with_model(u64(seed)) }
}

test "the cause is the step that the model blames, in 500 fixed worlds with makes" {
  set_time_limit(5m)
  for seed in 0..500 { compare_causes_with_model(u64(seed), step_or_make) }
}

test "wherever the budget runs out, a cause is the model's or says that it goes by the totals" {
  set_time_limit(5m)

  // It takes a short script for the steps to cost less than finding the mounts that last.
  var marked_though_counted = 0
  for seed in 0..1_500 {
    max_steps = if seed < 300 { 12 } else { 2 + seed % 2 }
    (table, script, model) = small_world(u64(seed), step_or_make, max_steps)
    for budget in short_budgets {
      forecast = run(Host(table), script, 1, budget)
      for cap in 1..=25 {
        cause = forecast.report(cap).cause else continue
        if cause.by_totals != true {
          expect forecast.is_counted and cause.step == model.cause(cap)
        } else if forecast.is_counted {
          marked_though_counted += 1
        }
      }
    }
  }

  expect marked_though_counted > 50
}
