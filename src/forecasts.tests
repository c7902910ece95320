import ./hosts { Propagation }
import ./samples { bind, mount, move, peer, rbind, root_mount, self_binds, slave_of, unmount }

fn shared_root() -> Host { Host([root_mount(peer(7))]) }

fn report_on(script: [Step], cap: Size) -> Report { run(shared_root(), script, cap).report(cap) }

test "a table of exactly the cap is listed, and one above it isn't" {
  at_cap = report_on(self_binds(3), 42)
  expect at_cap.verdict == :within_cap and at_cap.table?.size == 42 and at_cap.cause is none

  above = report_on(self_binds(3), 41)
  expect above.verdict == :above_cap and above.table is none and above.total == Nat.from_u64(42)
}

test "a large table that's within the cap is listed" {
  host = Host([root_mount(peer(1)), mount(2, 1, "/k", peer(2))])
  report = run(host, List.filled(16, bind("/k", "/k")), 100_000).report(100_000)
  expect report.verdict == :within_cap and report.table?.size == 65_537
}

test "a refusal names the step that crossed the cap for good, and its groups" {
  script = self_binds(3) + [unmount("/3"), unmount("/none"), rbind("/", "/x"), rbind("/", "/y")]
  report = report_on(script, 10)
  expect json.encode(report.cause)
    == `{"step":6,"groups":[{"group":7,"receivers":"6","added":"36"}]}`
  expect report.refused_steps == [5]
}

test "a script that passes the cap and comes back is listed, and shows its peak" {
  report = report_on(self_binds(4) + [unmount("/4"), unmount("/3")], 10)
  expect report.table?.size == 6 and report.peak == Nat.from_u64(1806) and report.cause is none
}

test "a posted table can itself be above the cap" {
  host = Host([root_mount(:private), mount(2, 1, "/a", :private), mount(3, 1, "/b", :private)])
  unchanged = run(host, [], 1).report(1)
  expect unchanged.verdict == :above_cap and unchanged.cause is none
  expect run(host, [unmount("/a"), bind("/b", "/c")], 1).report(1).cause?.step == 2
}

// Seven mounts, of which six are in /big.
fn big_under(propagation: Propagation, inside: Propagation = :private) -> Host {
  inner = List.filled_by(5, at => mount(at + 3, 2, "/big/{at}", inside))
  Host([root_mount(propagation), mount(2, 1, "/big", :private)] + inner)
}

fn cause_of(host: Host, script: [Step], cap: Size) -> Int? {
  report = run(host, script, cap).report(cap)
  expect report.verdict == :above_cap
  report.cause?.step
}

test "if the posted mounts are above the cap by themselves, the step that grew most is the cause" {
  host = Host([root_mount(:private), mount(2, 1, "/a", :private), mount(3, 2, "/a/k", :private)])
  script = [bind("/x", "/y"), rbind("/a", "/b"), rbind("/a", "/c")]
  expect run(host, script, 2).steps.map(count => "{count.total}") == ["4", "6", "8"]
  expect cause_of(host, script, 2) == 2 and cause_of(host, script, 3) == 1

  // Only the mounts that are left count, whether a step made them or they were posted.
  expect cause_of(host, script + [unmount("/b/k")], 2) == 3
  expect cause_of(host, script + [unmount("/a/k")], 2) == 1
}

test "a cause that goes by the totals, or an earlier release's, isn't the step that grew most" {
  host = Host([root_mount(peer(7)), mount(2, 1, "/a", :private)])
  expect run(host, self_binds(40), 1, Budget { memory: 100_000 }).report(1).cause?.step == 1

  forecast = run(host, self_binds(3), 1)
  expect forecast.report(1).cause?.step == 3
  expect Forecast { ..forecast, posted_left: none }.report(1).cause?.step == 1
}

test "a step whose mounts have all been unmounted isn't the cause" {
  script = [rbind("/big", "/a"), rbind("/big", "/b"), unmount("/a")]
  expect cause_of(big_under(:private), script, 10) == 2
  expect cause_of(big_under(:private), [bind("/x", "/a"), unmount("/a")], 5) is none
}

test "a step that only grew with mounts that have been unmounted isn't the cause" {
  script = [rbind("/big", "/a"), bind("/x", "/y"), bind("/x", "/big/z"), unmount("/a")]
  expect cause_of(big_under(peer(1), inside: slave_of(1)), script, 13) == 3
}

test "a step is still the cause when its mounts have been moved" {
  moves = [move("/a", "/b/in"), move("/b", "/c"), bind("/x", "/d"), unmount("/d")]
  expect cause_of(big_under(:private), [rbind("/big", "/a"), bind("/x", "/b")] + moves, 10) == 1
}

test "a script that runs out of budget keeps its exact steps, and has no total" {
  (last, verdict) =
    each((bind("/x", "/y"), Verdict.above_cap), (unmount("/y"), Verdict.too_complex))
  report = run(shared_root(), self_binds(40) + [last], 100, Budget { memory: 100_000 }).report(100)
  expect report.verdict == verdict and report.total is none and report.table is none
  expect report.steps.size >= 8 and report.steps[..8] == report_on(self_binds(8), 100).steps
  expect report.cause?.step == 4
}

test "binds that each reach 99 peers run out of the whole budget after exactly 659 steps" {
  set_time_limit(5m)
  peers = List.filled_by(99, at => mount(at + 2, 1, "/p{at}", peer(1)))
  script = List.filled_by(1_000, at => bind("/x", "/p0/m{at + 1}"))
  report = run(Host([root_mount(:private)] + peers), script, 100_000).report(100_000)
  expect report.verdict == :too_complex and report.steps.size == 659
  expect report.steps[658].total == Nat.from_u64(65_341)
}

test "a table that's too long to send is too complex, and is still counted" {
  report = run(shared_root(), self_binds(4), 2_000, Budget { output: 10_000 }).report(2_000)
  expect report.verdict == :too_complex and report.total == Nat.from_u64(1806)
}

test "a label counts for its size in the report, with its escapes" {
  host = Host([Mount { ..root_mount(:private), source: "\u{1}".repeat(1_000) }])
  script = List.filled_by(9, at => bind("/", "/{at}"))
  expect run(host, script, 10, Budget { output: 20_000 }).report(10).verdict == :too_complex
}

test "no table is listed in more bytes than its budget" (text: Text, id: Int, group: Int) {
  name = "/x" + text.replace("/", "").repeat(10)
  root = Mount { id, path: "/", root: name, source: text, propagation: peer(group) }
  script = List.filled_by(3, at => rbind("/", "{name}{at}"))
  size = json.encode(run(Host([root]), script, 42).table else panic("it's small")).size
  expect run(Host([root]), script, 42, Budget { output: size - 1 }).table is none
}

test "a forecast that suits another cap reports what a new one would" {
  (first, second) = (each(5, 6, 7), each(5, 6, 7))
  earlier = run(shared_root(), self_binds(2), first)
  expect earlier.suits(second) == (earlier.report(second) == report_on(self_binds(2), second))
}

test "folders that get longer at each step count against the budget" {
  script = List.filled(1_000, bind("/m" + "/a".repeat(2_000), "/m"))
  expect not run(shared_root(), script, 100, Budget { work: 50_000_000 }).is_counted
}

test "each lookup of a long folder counts against the budget" {
  growth = List.filled(8, bind("/m/" + "a".repeat(4_000), "/m"))
  lookups = List.filled(900, move("/m", "/m"))
  host = Host([root_mount(:private)])
  expect run(host, growth, 100, Budget { work: 1_000_000 }).is_counted
  expect not run(host, growth + lookups, 100, Budget { work: 1_000_000 }).is_counted
}

test "a long chain of masters is listed in linear time" {
  chain = List.filled_by(2_000, at => mount(at + 2, 1, "/{at}", peer(at + 8, master: at + 7)))
  host = Host([root_mount(peer(7))] + chain)
  expect run(host, [bind("/x", "/m")], 5_000, Budget { work: 5_000_000 }).table?.size == 4_002
}

test "each release's forecast keeps the cause that it had, by the fields that it saved" {
  // /a is unmounted again, and /c is the largest copy. The posted mounts are above the cap.
  script = [rbind("/big", "/a"), bind("/x", "/b"), rbind("/big", "/c"), unmount("/a")]
  today = run(big_under(:private), script, 5)
  Forecast { cap, posted, steps, is_counted, table, lasting, posted_left, .. } = today
  first = Forecast { cap, posted, steps, is_counted, table }
  (saved, step) = each(
    (first, 1),
    (Forecast { ..first, lasting }, 2),
    (Forecast { ..first, lasting, posted_left }, 3),
    (today, 3),
  )

  cause = saved.report(5).cause
  expect cause?.step == step and cause?.by_totals is none
}
