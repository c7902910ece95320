import ./samples { bind, mount, move, peer, rbind, root_mount, self_binds, unmount }
import ./worlds { short_budgets, small_world, step_or_make }

fn shared_root() -> Host { Host([root_mount(peer(7))]) }

fn report_on(script: [Step], cap: Size) -> Report { run(shared_root(), script, cap).report(cap) }

test "a table of exactly the cap is listed, and one above it isn't" {
  at_cap = report_on(self_binds(3), 42)
  expect at_cap.verdict == :within_cap and at_cap.table?.size == 42 and at_cap.cause is none

  above = report_on(self_binds(3), 41)
  expect above.verdict == :above_cap and above.table is none and above.total == Nat.from_u64(42)
}

test "a large table that's within the cap is listed" {
  host = Host([root_mount(peer(1)), mount(2, 1, "/k", peer(2))])
  report = run(host, List.filled(16, bind("/k", "/k")), 100_000).report(100_000)
  expect report.verdict == :within_cap and report.table?.size == 65_537
}

test "a script that passes the cap and comes back is listed, and shows its peak" {
  report = report_on(self_binds(4) + [unmount("/4"), unmount("/3")], 10)
  expect report.table?.size == 6 and report.peak == Nat.from_u64(1806) and report.cause is none
}

test "a script that runs out of budget keeps its exact steps, and has no total" {
  (last, verdict) =
    each((bind("/x", "/y"), Verdict.above_cap), (unmount("/y"), Verdict.too_complex))
  report = run(shared_root(), self_binds(40) + [last], 100, Budget { memory: 100_000 }).report(100)
  expect report.verdict == verdict and report.total is none and report.table is none
  expect report.steps.size >= 8 and report.steps[..8] == report_on(self_binds(8), 100).steps
  expect report.cause?.step == 4
}

test "binds that each reach 99 peers run out of the whole budget after exactly 659 steps" {
  set_time_limit(5m)
  peers = List.filled_by(99, at => mount(at + 2, 1, "/p{at}", peer(1)))
  script = List.filled_by(1_000, at => bind("/x", "/p0/m{at + 1}"))
  report = run(Host([root_mount(:private)] + peers), script, 100_000).report(100_000)
  expect report.verdict == :too_complex and report.steps.size == 659
  expect report.steps[658].total == Nat.from_u64(65_341)
}

test "a table that's too long to send is too complex, and is still counted" {
  report = run(shared_root(), self_binds(4), 2_000, Budget { output: 10_000 }).report(2_000)
  expect report.verdict == :too_complex and report.total == Nat.from_u64(1806)
}

test "a label counts for its size in the report, with its escapes" {
  host = Host([Mount { ..root_mount(:private), source: "\u{1}".repeat(1_000) }])
  script = List.filled_by(9, at => bind("/", "/{at}"))
  expect run(host, script, 10, Budget { output: 20_000 }).report(10).verdict == :too_complex
}

test "no table is listed in more bytes than its budget" (text: Text, id: Int, group: Int) {
  name = "/x" + text.replace("/", "").repeat(10)
  root = Mount { id, path: "/", root: name, source: text, propagation: peer(group) }
  script = List.filled_by(3, at => rbind("/", "{name}{at}"))
  size = json.encode(run(Host([root]), script, 42).table else panic("it's small")).size
  expect run(Host([root]), script, 42, Budget { output: size - 1 }).table is none
}

test "a forecast that suits another cap reports what a new one would" {
  (first, second) = (each(5, 6, 7), each(5, 6, 7))
  earlier = run(shared_root(), self_binds(2), first)
  expect earlier.suits(second) == (earlier.report(second) == report_on(self_binds(2), second))
}

test "folders that get longer at each step count against the budget" {
  script = List.filled(1_000, bind("/m" + "/a".repeat(2_000), "/m"))
  expect not run(shared_root(), script, 100, Budget { work: 50_000_000 }).is_counted
}

test "each lookup of a long folder counts against the budget" {
  growth = List.filled(8, bind("/m/" + "a".repeat(4_000), "/m"))
  lookups = List.filled(900, move("/m", "/m"))
  host = Host([root_mount(:private)])
  expect run(host, growth, 100, Budget { work: 1_000_000 }).is_counted
  expect not run(host, growth + lookups, 100, Budget { work: 1_000_000 }).is_counted
}

test "a long chain of masters is listed in linear time" {
  chain = List.filled_by(2_000, at => mount(at + 2, 1, "/{at}", peer(at + 8, master: at + 7)))
  host = Host([root_mount(peer(7))] + chain)
  expect run(host, [bind("/x", "/m")], 5_000, Budget { work: 5_000_000 }).table?.size == 4_002
}

test "wherever the budget runs out, above_cap is true, and is said if nothing left could undo it" {
  set_time_limit(5m)
  var early_verdicts = 0
  for seed in 0..300 {
    (table, script, model) = small_world(u64(seed), step_or_make)
    for budget in short_budgets {
      forecast = run(Host(table), script, 1, budget)
      uncounted = script[forecast.steps.size..]
      may_fall = uncounted.any(step => step is :unmount(_))
      for cap in 1..=25 {
        report = forecast.report(cap)
        is_above = report.verdict is :above_cap
        if is_above { expect model.size() > cap }
        expect is_above == (not may_fall and not is_within_cap(forecast.total(), cap))
        if uncounted.is_empty() { continue }

        expect report.total is none and report.peak is none and report.table is none
        if is_above { early_verdicts += 1 }
      }
    }
  }

  expect early_verdicts > 1_000
}
