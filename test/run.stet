// Checks the built server, for what a simulation can't show: real sockets, files, time and stack.
import exec
import json { Json }
import settings
import tasks
import web

data Login is Json { name: Text, password: Text }
data Joined is Json { token: Text }
data Propagation is Json { kind: Text, group: Int? = none, master: Int? = none }
data Mount is Json { id: Int, parent: Int?, path: Text, propagation: Propagation }
data Step is Json { op: Text, source: Text? = none, kind: Text? = none, target: Text }
data Question is Json { table: List<Mount>, script: List<Step> }
data StepNumber is Json { step: Int }

data Report is Json {
  verdict: Text,
  total: Text?,
  peak: Text?,
  cause: StepNumber?,
  steps: List<StepNumber>,
  table: List<Mount> = [],
}

data Forecast is Json { id: Text, status: Text, reused: Bool, report: Report? }
data Page is Json { forecasts: List<Forecast> }

// Starts the server, and waits until it says that it's ready.
fn start() -> exec.Child {
  program = settings.program("PROGRAM") else panic("PROGRAM isn't set")
  options = exec.Start { output: :pipe, error: :inherit, overrides: exec.any_environment() }
  :started(server) = exec.start(program, options) else panic("the server didn't start")
  if Exec.stream(server, :output)?.next() is none { panic("the server didn't start") }
  server
}

fn join(name: Str) -> web.Client {
  url = settings.url("URL") else panic("URL isn't set")
  var api = web.Client { site: web.site(url) }
  token =
    api.post_json<Joined>("/join", json.encode(Login { name, password: "a long password" })).token
  api.auth = web.bearer_from_secret(copy token, url)
  _ = api.request("/cap", web.Request { method: "PUT", body: :json(`{"cap":100000}`) })
  api
}

fn submit(api: web.Client, table: List<Mount>, script: List<Step>) -> Text {
  api.post_json<Forecast>("/forecasts", json.encode(Question { table, script })).id
}

fn report(api: web.Client, id: Str) -> Report {
  for _ in 0..2_400 {
    forecast =
      api.request("/forecasts/{id}", web.Request { max_body: 100 << 20 }).parse_json<Forecast>()
    if forecast.status != "waiting" { return forecast.report else panic("a forecast failed") }
    _ = tasks.sleep(50ms)
  }

  panic("a forecast is still waiting")
}

fn mount(id: Int, parent: Int?, path: Str, group: Int? = none) -> Mount {
  kind = if group is none { "private" } else { "shared" }
  Mount { id, parent, path, propagation: Propagation { kind, group } }
}

fn rbind(source: Str, target: Str) -> Step { Step { op: "rbind", source, target } }

fn make(kind: Str, target: Str) -> Step { Step { op: "make", kind, target } }

// The ids of a team's forecasts that are waiting.
fn waiting(api: web.Client) -> List<Text> {
  forecasts = api.get_json<Page>("/forecasts").forecasts
  forecasts.filter(each => each.status == "waiting").map(each => each.id)
}

// One team has more slow forecasts than there are workers, and another's goes straight past them.
// Then the server is killed, and the slow ones still finish.
fn check_backlog(edit server: exec.Child) {
  (red, blue) = (join("red"), join("blue"))
  root: List<Mount> = [mount(1, none, "/", group: 1)]
  slow = List.filled_by(6, at => submit(red, root, List.filled(1_000, rbind("/{at}", "/{at}"))))
  if report(blue, submit(blue, root, [rbind("/", "/a")])).total != "2" { panic("a wrong total") }

  if waiting(red).size < 4 { panic("a team waited behind another's backlog") }

  _ = exec.stop(server, :kill, 0s)
  server = start()
  for id in slow {
    Report { verdict, total, .. } = report(red, id)
    if verdict != "above_cap" or total is not none { panic("a slow forecast has a wrong report") }
  }
}

// Six teams each send a backlog, so the first four take every worker. A seventh team's forecast
// only waits for the turns that are ahead of it, and the last two teams aren't starved.
fn check_busy_workers() {
  backlog = 12
  (teams, latecomer) = (List.filled_by(6, at => join("busy{at}")), join("latecomer"))
  root: List<Mount> = [mount(1, none, "/", group: 1)]
  for team in teams {
    for at in 0..backlog {
      _ = submit(team, root, List.filled(350, rbind("/{at}", "/{at}")))
    }
  }

  id = submit(latecomer, root, [rbind("/", "/a")])
  before = teams.map(team => waiting(team).size)
  if report(latecomer, id).total != "2" { panic("a wrong total") }

  // A team can finish the forecast that was running or in line, and one more while this one runs.
  for at, team in teams {
    left = waiting(team).size
    if left == 0 or before[at] - left > 2 { panic("a team waited behind the others' backlogs") }
  }

  while teams.any(team => waiting(team).size == backlog) { _ = tasks.sleep(50ms) }
  for at, team in teams {
    if before[at] - waiting(team).size > 4 { panic("a team kept its worker from another") }
  }

  for team in teams {
    for each in waiting(team) {
      _ = team.request("/forecasts/{each}", web.Request { method: "DELETE" })
    }
  }
}

// A body of nearly 24 MiB, whose listing has 100,000 mounts and nearly fills an answer.
fn check_largest(api: web.Client) {
  var table: List<Mount> = [mount(1, none, "/"), mount(2, 1, "/pods")]
  for id in 3..=99_999 {
    table.push(mount(id, 2, "/pods/{id.zero_pad(160)}", group: id))
  }

  far = "/" + "x".repeat(200)
  id = submit(api, table, [Step { op: "move", source: "/pods", target: far }, rbind("/a", "/b")])
  if report(api, id).table.size != 100_000 { panic("the largest table isn't listed") }
  _ = api.request("/forecasts/{id}", web.Request { method: "DELETE" })
}

// A mountinfo of nearly 24 MiB and 100,000 mounts. Its escapes grow, so it's saved as a table of
// about 33 MiB, which is more than any posted table takes.
fn check_largest_mountinfo(api: web.Client) {
  var text = "1 1 0:1 / / rw - tmpfs t rw\n"
  for id in 2..=100_000 {
    text.add("{id} 1 0:1 / /{id}{`\001`.repeat(39)} rw shared:{id} - tmpfs t rw\n")
  }

  body = json.object().put("mountinfo", text).put("script", List<Step>()).finish()
  id = api.post_json<Forecast>("/forecasts", body).id
  table = report(api, id).table
  ending = "\u{1}".repeat(39)
  if table.size != 100_000 or not table[1..].all(each => each.path == "/{each.id}{ending}") {
    panic("the largest mountinfo isn't listed")
  }

  _ = api.request("/forecasts/{id}", web.Request { method: "DELETE" })
}

// 100,000 mounts are inside one whose root has as many `/..` as a path allows. The rest of the 24
// MiB are words after a line's last options, each of which is nearly device numbers.
fn check_largest_cgroup_host(api: web.Client) {
  var text = "1 1 0:1 {"/..".repeat(1_365)} / rw - cgroup2 c rw{" 0:".repeat(6_000_000)}\n"
  for id in 2..=100_000 { text.add("{id} 1 0:1 /../{id} /{id} rw - cgroup2 c rw\n") }

  body = json.object().put("mountinfo", text).put("script", List<Step>()).finish()
  if report(api, api.post_json<Forecast>("/forecasts", body).id).table.size != 100_000 {
    panic("the largest cgroup host isn't listed")
  }
}

// Mounts that are nested as deeply as a path allows, and then nearly as deeply as a tree does.
fn check_deepest(api: web.Client) {
  var table: List<Mount> = [mount(1, none, "/")]
  for id in 2..=2_048 { table.push(mount(id, id - 1, "/a".repeat(id - 1))) }
  table[2_047].propagation = Propagation { kind: "unbindable" }
  deepest = "/a".repeat(2_047)
  script: List<Step> = [rbind("/", deepest), rbind("/a".repeat(1_200), "/b")]
  if report(api, submit(api, table, script)).table.size != 4_942 { panic("a wrong deep table") }

  // This takes a shared root to a depth of 4,096, which each kind of unmount has to walk.
  root: List<Mount> = [mount(1, none, "/", group: 1), mount(2, 1, "/p")]
  squarings = List.filled_by(12, at => rbind("/", "/m{at}"))
  for (target, left) in [("/m0", "3"), ("/m1/m0", "3"), ("/m11", "")] {
    steps = copy squarings + [rbind("/p", "/p/aside"), Step { op: "unmount", target }]
    Report { verdict, total, .. } = report(api, submit(api, root, steps))
    is_right = if left.is_empty() { verdict == "above_cap" } else { total == left }
    if not is_right { panic("a deep tree isn't counted") }
  }

  // Each mount of a posted chain takes its peer in another.
  var chain: List<Mount> = [
    mount(1, none, "/"),
    mount(2, 1, "/p", group: 1),
    mount(3, 1, "/q", group: 1),
  ]
  for id in 4..=2_000 {
    chain.push(mount(id, if id == 4 { 2 } else { id - 1 }, "/p" + "/a".repeat(id - 3), group: id))
    chain.push(
      mount(id + 2_000, if id == 4 { 3 } else { id + 1_999 }, "/q" + "/a".repeat(id - 3), group: id)
    )
  }

  id = submit(api, chain, [Step { op: "unmount", target: "/p/a" }])
  if report(api, id).total != "3" { panic("a deep copy isn't unmounted") }
}

// A host whose /big has 99,000 mounts of this kind directly inside it.
fn wide_host(kind: Str) -> List<Mount> {
  inner = List.filled_by(99_000, at => {
    Mount { id: at + 4, parent: 2, path: "/big/{at}", propagation: Propagation { kind } }
  })

  small_host() + inner
}

fn small_host() -> List<Mount> {
  [mount(1, none, "/"), mount(2, 1, "/big"), mount(3, 1, "/shared", group: 1)]
}

// Each of these binds copies one mount, however many its source has beside the folder.
fn check_wide_source(api: web.Client) {
  script = List.filled_by(997, at => Step { op: "bind", source: "/big/data", target: "/to/{at}" })
  id = submit(api, wide_host("private"), script)
  if report(api, id).table.size != 100_000 { panic("binds of a wide mount aren't listed") }
}

// A touched copy of 96,000 mounts, each in a new group, takes the inside of its own copy with it.
fn check_large_unmount(api: web.Client) {
  var table = small_host()
  for at in 0..48_000 {
    id = 4 + 2 * at
    table.extend([mount(id, 2, "/big/{at}"), mount(id + 1, id, "/big/{at}/{at}")])
  }

  copies = [rbind("/big", "/shared/m"), rbind("/shared/m", "/far"), rbind("/x", "/shared/m/x")]
  id = submit(api, table, copies + [Step { op: "unmount", target: "/shared/m" }])
  if report(api, id).table.size != table.size + 1 { panic("a large unmount has a wrong table") }
}

// Moves of a tree of 90,000 mounts leave enough of the budget to list it after 20, and not after
// 30. Those are still counted, so they answer a repeat under a lower cap.
fn check_large_moves() {
  api = join("movers")
  inner = List.filled_by(90_000, at => mount(at + 3, 2, "/m0/{at}"))
  table = [mount(1, none, "/"), mount(2, 1, "/m0")] + inner
  moves = List.filled_by(30, at => Step { op: "move", source: "/m{at}", target: "/m{at + 1}" })
  if report(api, submit(api, table, moves[..20])).table.size != 90_002 {
    panic("20 large moves aren't listed")
  }

  long = report(api, submit(api, table, moves))
  is_counted = long.steps.size == 30 and long.total == "90002" and long.peak == "90002"
  if long.verdict != "too_complex" or not is_counted or not long.table.is_empty() {
    panic("30 large moves have a wrong report")
  }

  _ = api.request("/cap", web.Request { method: "PUT", body: :json(`{"cap":90001}`) })
  id = submit(api, table, moves)
  Report { verdict, cause, .. } = report(api, id)
  is_reused = api.get_json<Forecast>("/forecasts/{id}").reused
  if verdict != "above_cap" or cause is not none or not is_reused {
    panic("a repeat of large moves has a wrong report")
  }
}

// The most makes that a script can have, each of 99,000 mounts, and makes of the deepest tree.
fn check_large_makes(api: web.Client) {
  script = List.filled_by(1_000, at => make(if at % 2 == 0 { "rprivate" } else { "rshared" }, "/"))
  table = report(api, submit(api, wide_host("unbindable"), script)).table
  if Set.of(table.filter_map(each => each.propagation.group)).size != 99_003 {
    panic("a large make has a wrong table")
  }

  // Each make rewrites a tree that's 4,096 deep, and the unmount walks the half that's in /m0.
  squarings = List.filled_by(12, at => rbind("/", "/m{at}"))
  makes = [make("runbindable", "/"), make("rshared", "/"), Step { op: "unmount", target: "/m0" }]
  id = submit(api, [mount(1, none, "/", group: 1)], squarings + makes)
  if report(api, id).verdict != "above_cap" { panic("a deep make isn't counted") }
}

// Repeats a step between ones that make the forecast go back and run them all again, 63 times.
fn with_rewinds(setup: [Step], repeated: fn(Int) -> Step) -> List<Step> {
  var script = copy setup + List.filled_by(6, at => rbind("/p", "/p/{at}"))
  script.push(rbind("/p", "/shared/p"))
  while script.size < 870 { script.push(repeated(script.size)) }
  for at in 1..64 {
    names = [5, 4, 3, 2, 1, 0].filter(bit => (at >> bit) % 2 == 1).map(bit => "/{bit}")
    script.extend([rbind("/shared/p{names.join("")}", "/q{at}"), rbind("/x", "/q{at}/x")])
  }

  script
}

// Each kind of step, on each kind of mount that's costly to work on.
fn costly_questions() -> List<Question> {
  lengthen = List.filled(120, rbind("/big/" + "n".repeat(4_000), "/big"))
  hosts: List<(List<Mount>, List<Step>)> = [
    (wide_host("private"), []),
    (wide_host("unbindable"), []),
    (small_host(), lengthen),
  ]

  var questions = List<Question>()
  for (mounts, setup) in hosts {
    table = mounts + [mount(200_000, 1, "/p")]
    for (op, source) in [("bind", "/big/x"), ("rbind", "/big/x"), ("rbind", "/big")] {
      script = with_rewinds(setup, at => Step { op, source, target: "/to/{at}" })
      questions.push(Question { table, script })
    }

    for step in [
      Step { op: "move", source: "/big", target: "/big" },
      Step { op: "unmount", target: "/big/x" },
    ] {
      questions.push(Question { table, script: with_rewinds(setup, _ => step) })
    }
  }

  // Thousands of peers show the long folder, and each step reaches them all.
  var script = lengthen + [rbind("/big", "/shared/l")]
  script.extend(List.filled_by(11, at => rbind("/shared/l", "/shared/l/{at}")))
  for _ in 0..430 {
    script.extend([rbind("/x", "/shared/l/x"), Step { op: "unmount", target: "/shared/l/x" }])
  }

  questions.push(Question { table: small_host(), script })

  // Each unmount is of a wide shared tree, or reaches a long chain of groups that each lose a
  // mount.
  touched: List<Step> = [
    rbind("/big", "/shared/m"),
    rbind("/x", "/shared/m/x"),
    Step { op: "unmount", target: "/shared/m" },
  ]

  var chain = small_host()
  for at in 0..24_000 {
    (id, group) = (4 + 4 * at, at + 2)
    propagation = Propagation { kind: "shared", group, master: group - 1 }
    chain.extend([
      Mount { id, parent: 2, path: "/big/{at}", propagation },
      mount(id + 1, id, "/big/{at}/{at}"),
      Mount { id: id + 2, parent: 1, path: "/{at}", propagation },
      mount(id + 3, id + 2, "/{at}/0"),
    ])
  }

  questions + [
    Question { table: wide_host("private"), script: List.filled_by(999, at => touched[at % 3]) },
    Question { table: chain, script: [Step { op: "unmount", target: "/big" }] },
  ]
}

// Makes of a wide tree that undo each other, and unmounts that have hundreds of makes to follow
// into each of 20,000 peers.
fn costly_makes() -> List<Question> {
  var questions = List<Question>()
  for kinds in [["rslave", "rshared"], ["runbindable", "rprivate"]] {
    script = List.filled_by(1_000, at => make(kinds[at % 2], "/"))
    questions.push(Question { table: wide_host("private"), script })
  }

  peers = List.filled_by(20_000, at => mount(at + 6, 2, "/big/{at}", group: 1))
  table = small_host() + [mount(4, 1, "/s"), mount(5, 4, "/s/k")] + peers
  for target in ["/s", "/s/k"] {
    var script =
      List.filled_by(800, at => make(if at % 2 == 0 { "slave" } else { "rshared" }, target))
    script.extend(List.filled_by(20, at => rbind("/s", "/shared/{at}")))
    for _ in 0..60 {
      script.extend([
        rbind("/big", "/c"),
        make("shared", "/c"),
        Step { op: "unmount", target: "/c" },
      ])
    }

    questions.push(Question { table, script })
  }

  questions
}

// Whatever a script makes costly, its budget ends it in seconds, and never the worker's limits.
fn check_budget() {
  teams = List.filled_by(3, at => join("costly{at}"))
  questions = costly_questions() + costly_makes()
  _ = tasks.map_index(teams.size, team => {
    for at in team..questions.size by 3 {
      id = submit(teams[team], questions[at].table, questions[at].script)
      sent = Clock.monotonic()
      _ = report(teams[team], id)
      if Clock.monotonic() - sent > 20s { panic("a forecast outran its budget") }
    }
  })
}

fn main() {
  var server = start()
  check_backlog(edit server)
  check_busy_workers()

  green = join("green")
  check_largest(green)
  check_largest_mountinfo(green)
  check_largest_cgroup_host(green)
  check_deepest(green)
  check_wide_source(green)
  check_large_unmount(green)
  check_large_makes(green)
  check_large_moves()
  check_budget()

  if exec.stop(server, :term, 30s) is not :exited(0) { panic("the server didn't stop cleanly") }
}
