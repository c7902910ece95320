// These tests run the real server on a simulated network, disk and clock.
import json
import tasks
import server/access_test { Customer }
import server/request_search
import server/scenarios {
  Reply, TestClient, anonymous, as_user, becomes_true, day, kill, start, wait,
}
import server/two_worlds
import ./hosts { Mount }
import ./questions { Question }
import ./samples { bind, mount, mountinfo_body, peer, rbind, root_mount, self_binds, unmount }
import ./scripts { Step }

fn with_server(scenario: fn()) { scenarios.run(main, scenario) }

fn sign_up(name: Str) -> TestClient {
  as_user(name).with_login(anonymous().post("/join", "name={name}&password={name}+password", :form))
}

fn log_in(name: Str) -> TestClient {
  as_user(name)
    .with_login(anonymous().post("/login", "name={name}&password={name}+password", :form))
}

test "a team's cap is its own, is in range, and survives a crash" with scenarios {
  with_server(() => {
    (red, blue) = (sign_up("red"), sign_up("blue"))
    expect red.put("/cap", `{"cap":50}`).status() == 200
    expect red.put("/cap", `{"cap":0}`).status() == 400
    expect red.put("/cap", `{"cap":100001}`).status() == 400

    kill()
    start([])
    expect red.get("/cap").int_at("cap") == 50
    expect blue.get("/cap").int_at("cap") == 10_000
  })
}

// A request that binds a shared root into itself, which makes 2, 6, 42 and then 1806 mounts.
fn blowup(count: Size, prefix: Str = "") -> Text {
  json.encode(Question { table: [root_mount(peer(1))], script: self_binds(count, prefix: prefix) })
}

// Returns the path to poll.
fn submit(client: TestClient, question: Str) -> Text {
  reply = client.post("/forecasts", question)
  expect reply.status() == 202 and reply.text_at("status") == "waiting"
  "/forecasts/{reply.text_at("id")}"
}

fn finished(client: TestClient, path: Str) -> Reply {
  expect becomes_true(15m, () => client.get(path).text_at("status") != "waiting")
  client.get(path)
}

test "a forecast within the cap has its counts and its table" with scenarios {
  with_server(() => {
    red = sign_up("red")
    reply = finished(red, submit(red, blowup(2)))
    expect reply.text_at("status") == "done" and reply.text_at("report.verdict") == "within_cap"
    expect reply.json_at("report.steps.1")
      == `{"step":2,"added":"4","removed":"0","total":"6","groups":[{"group":1,"receivers":"2","added":"4"}]}`
    expect reply.int_at("report.table.size") == 6
    expect reply.json_at("report.table.2")
      == `{"id":3,"parent":2,"path":"/1/2","root":"/","source":"","propagation":{"kind":"shared","group":1}}`
  })
}

test "a forecast above the cap has exact counts and a cause, and no table" with scenarios {
  with_server(() => {
    red = sign_up("red")
    path = submit(red, blowup(8))
    _ = finished(red, path)
    kill()
    start([])

    reply = red.get(path)
    expect reply.text_at("report.verdict") == "above_cap" and not reply.contains("table")
    expect reply.text_at("report.total") == "12864938683278671740537145998360961546653259485195806"
    expect reply.int_at("report.cause.step") == 5
      and reply.int_at("report.cause.groups.0.group") == 1
  })
}

fn has_field(reply: Reply, name: Str) -> Bool {
  json.parse(reply.json_at("report")).root().get(name) is not none
}

fn is_by_totals(reply: Reply) -> Bool { reply.json_at("report.cause.by_totals") == "true" }

test "a blowup that runs out of budget is above the cap, unless an unmount is still to come"
    with scenarios {
  with_server(() => {
    red = sign_up("red")
    rbinds = self_binds(13)
    undone: List<Step> = [bind("/x", "/m"), unmount("/m")]
    for (script, verdict, counted, cause) in [
      (copy rbinds, "above_cap", 12, 5),
      (copy rbinds + [unmount("/13")], "too_complex", 12, 5),
      (undone + rbinds, "above_cap", 14, 7),
    ] {
      question = json.encode(Question { table: [root_mount(peer(1))], script })
      reply = finished(red, submit(red, question))
      expect reply.text_at("report.verdict") == verdict
      expect reply.int_at("report.steps.size") == counted
      expect reply.int_at("report.cause.step") == cause and is_by_totals(reply)
      expect not ["total", "peak", "table"].any(name => has_field(reply, name))
    }

    reply = finished(red, submit(red, blowup(12)))
    expect reply.text_at("report.verdict") == "above_cap" and has_field(reply, "peak")
    expect reply.text_at("report.total").size == 834 and reply.int_at("report.cause.step") == 5
    expect not reply.contains("by_totals")
  })
}

test "a long script is above a cap that it has passed, and too complex under one that it hasn't"
    with scenarios {
  with_server(() => {
    red = sign_up("red")
    peers = List.filled_by(50, at => mount(at + 2, 1, "/p{at}", peer(1)))
    script = List.filled_by(1_000, at => bind("/x", "/p0/m{at + 1}"))
    question = json.encode(Question { table: [root_mount(:private)] + peers, script })
    low = finished(red, submit(red, question))
    expect low.text_at("report.verdict") == "above_cap" and low.int_at("report.cause.step") == 199
    expect is_by_totals(low)

    expect red.put("/cap", `{"cap":100000}`).status() == 200
    high = finished(red, submit(red, question))
    expect high.text_at("report.verdict") == "too_complex" and not has_field(high, "cause")
    expect was_reused(high) and high.json_at("report.steps") == low.json_at("report.steps")
    expect high.int_at("report.steps.size") == 932
    expect high.text_at("report.steps.931.total") == "46651"
  })
}

// Step 1's copy of /big is unmounted at the end, so step 2 is to blame under a cap of 20,100.
fn copies_of_big(count: Size) -> Text {
  inner = List.filled_by(19_997, at => mount(at + 3, 2, "/big/{at}", :private))
  table = [root_mount(:private), mount(2, 1, "/big", :private)] + inner
  var script: List<Step> = [rbind("/big", "/tmp1")]
  for n in 1..=count {
    script.extend([rbind("/big", "/c{n}"), bind("/x", "/c{n}/own")])
  }

  json.encode(Question { table, script: script + [unmount("/tmp1")] })
}

test "a cause that was too costly to find says that it goes by the totals" with scenarios {
  set_time_limit(5m)
  with_server(() => {
    red = sign_up("red")
    expect red.put("/cap", `{"cap":20100}`).status() == 200
    many = finished(red, submit(red, copies_of_big(200)))
    expect many.text_at("report.verdict") == "above_cap"
    expect many.text_at("report.total") == "4019799"
    expect many.int_at("report.cause.step") == 2 or is_by_totals(many)

    few = finished(red, submit(red, copies_of_big(10)))
    expect few.text_at("report.total") == "219989" and few.int_at("report.cause.step") == 2
    expect not few.contains("by_totals")
  })
}

fn was_reused(reply: Reply) -> Bool { reply.json_at("reused") == "true" }

test "a team's repeat is answered from its earlier work, for as long as it keeps that"
    with scenarios {
  with_server(() => {
    (red, blue) = (sign_up("red"), sign_up("blue"))
    (first, second) = (submit(red, blowup(3)), submit(red, blowup(3)))
    report = finished(red, first).json_at("report")
    expect not was_reused(red.get(first)) and was_reused(finished(red, second))
    expect not was_reused(finished(blue, submit(blue, blowup(3))))

    expect red.delete(first).status() == 204
    kill()
    start([])
    third = submit(red, blowup(3))
    expect was_reused(finished(red, third))
    expect red.get(second).json_at("report") == report
      and red.get(third).json_at("report") == report

    expect red.delete(second).status() == 204 and red.delete(third).status() == 204
    expect not was_reused(finished(red, submit(red, blowup(3))))
  })
}

// Step 1 adds two mounts to each of two groups, and step 2 unmounts those of group 2.
fn half_unmounted() -> Text {
  table = [
    root_mount(:private),
    mount(2, 1, "/a", peer(1)),
    mount(3, 1, "/d", peer(1)),
    mount(4, 1, "/b", peer(2, master: 1)),
    mount(5, 1, "/c", peer(2, master: 1)),
  ]

  json.encode(Question { table, script: [bind("/x", "/a/m"), unmount("/b/m")] })
}

test "a cause lists every group that its step added to, even one whose mounts have gone"
    with scenarios {
  with_server(() => {
    red = sign_up("red")
    expect red.put("/cap", `{"cap":6}`).status() == 200
    reply = finished(red, submit(red, half_unmounted()))
    expect reply.text_at("report.verdict") == "above_cap"
    expect reply.text_at("report.steps.1.removed") == "2"
    expect reply.text_at("report.total") == "7" and reply.text_at("report.peak") == "9"
    expect reply.json_at("report.cause")
      == `{"step":1,"groups":[{"group":1,"receivers":"2","added":"2"},{"group":2,"receivers":"2","added":"2"}]}`
  })
}

test "a saved cause keeps or lacks by_totals after a restart, and so does its repeat's"
    with scenarios {
  with_server(() => {
    red = sign_up("red")
    expect red.put("/cap", `{"cap":6}`).status() == 200
    asked = [half_unmounted(), blowup(13)]
    paths = asked.map(question => submit(red, question))
    replies = paths.map(path => finished(red, path))
    expect replies[0].int_at("report.cause.step") == 1 and not replies[0].contains("by_totals")
    expect replies[1].int_at("report.cause.step") == 3 and is_by_totals(replies[1])

    kill()
    start([])
    for at, question in asked {
      report = replies[at].json_at("report")
      expect red.get(paths[at]).json_at("report") == report
      repeat = finished(red, submit(red, question))
      expect was_reused(repeat) and repeat.json_at("report") == report
    }
  })
}

test "each forecast keeps to the cap that it was sent under" with scenarios {
  with_server(() => {
    red = sign_up("red")
    paths = [41, 42, 5, 100].map(cap => {
      expect red.put("/cap", json.object().put("cap", cap).finish()).status() == 200
      submit(red, blowup(3))
    })

    _ = finished(red, paths[3])
    replies = paths.map(path => red.get(path))
    expect replies.map(reply => was_reused(reply)) == [false, false, true, true]
    expect replies.map(reply => reply.contains("table")) == [false, true, false, true]
    expect replies[0].int_at("report.cause.step") == 3
      and replies[2].int_at("report.cause.step") == 2
  })
}

// The statuses of a team's forecasts at one moment, newest first.
fn statuses(client: TestClient) -> List<Text> {
  page = client.get("/forecasts")
  List.filled_by(page.int_at("forecasts.size"), at => page.text_at("forecasts.{at}.status"))
}

test "forecasts that are sent at once all finish, each team's in order" with scenarios {
  with_server(() => {
    teams = [sign_up("red"), sign_up("blue")]
    simulate(only: [], () => {
      _ = tasks.map_index(6, at => {
        team = teams[at % 2]
        _ = submit(team, blowup(at % 3, "m{at}"))
        expect statuses(team).reversed().is_sorted()  // "done" comes before "waiting".
      })
    })

    for team in teams {
      expect becomes_true(1m, () => statuses(team) == ["done", "done", "done"])
    }
  })
}

test "deleting a forecast as it runs doesn't stall the next" with scenarios {
  with_server(() => {
    red = sign_up("red")
    next = simulate(only: [], () => {
      first = submit(red, blowup(2))
      second = submit(red, blowup(3))
      expect red.delete(first).status() == 204
      second
    })

    expect finished(red, next).text_at("report.total") == "42"
  })
}

test "whatever fails, an accepted forecast is answered, and a retry doesn't add another"
    with scenarios {
  with_server(() => {
    red = sign_up("red")
    replies = simulate(() => {
      sent = tasks.map_index(2, at => send_once(red, at))
      wait(1s)
      sent
    })

    for at, reply in replies {
      path = "/forecasts/{send_once(red, at).text_at("id")}"
      if reply.end is :status(202) { expect path.ends_with(reply.text_at("id")) }
      expect finished(red, path).text_at("report.total") == ["2", "6"][at]
    }

    expect statuses(red) == ["done", "done"]
  })
}

fn send_once(client: TestClient, at: Int) -> Reply {
  client.with_header("idempotency-key", "key-{at}").post("/forecasts", blowup(at + 1))
}

test "a team lists its forecasts, newest first, and deletes them" with scenarios {
  with_server(() => {
    (red, blue) = (sign_up("red"), sign_up("blue"))
    (first, second) = (submit(red, blowup(1)), submit(red, blowup(2)))
    page = red.get("/forecasts?limit=1")
    expect second.ends_with(page.text_at("forecasts.0.id"))
    expect first.ends_with(
      red.get("/forecasts?from={page.text_at("next")}").text_at("forecasts.0.id")
    )

    expect blue.get(first).status() == 404 and blue.delete(first).status() == 404
    expect red.delete(first).status() == 204 and red.get(first).status() == 404
    expect red.get(second).int_at("cap") == 10_000
  })
}

test "a page has 1 to 200 forecasts, and none of their reports" with scenarios {
  with_server(() => {
    red = sign_up("red")
    _ = finished(red, submit(red, blowup(1)))
    expect [0, 201].all(limit => red.get("/forecasts?limit={limit}").status() == 400)

    page = red.get("/forecasts?limit=200")
    expect page.status() == 200 and page.text_at("forecasts.0.status") == "done"
    expect not page.body.contains("report")
  })
}

test "anyone can ask whether the server is up" with scenarios {
  with_server(() => { expect anonymous().get("/healthz").status() == 200 })
}

test "a table that no host could have is refused when it's sent" with scenarios {
  with_server(() => {
    red = sign_up("red")
    reply = red.post("/forecasts", blowup(1).replace(`"group":1`, `"group":1,"master":1`))
    expect reply.status() == 400 and reply.text_at("field") == "table[0]"
    expect reply.text_at("message").contains("its masters lead round in a circle")
    expect red.get("/forecasts").int_at("forecasts.size") == 0
  })
}

test "a make is reported as a step that adds nothing, and needs a kind" with scenarios {
  with_server(() => {
    red = sign_up("red")
    question = blowup(1).replace("}]}", `},{"op":"make","kind":"unbindable","target":"/1"}]}`)
    reply = finished(red, submit(red, question))
    expect reply.json_at("report.steps.1")
      == `{"step":2,"added":"0","removed":"0","total":"2","groups":[]}`
    expect reply.text_at("report.table.1.propagation.kind") == "unbindable"

    for kind in [`"kind":"rbind",`, ""] {
      refusal = red.post("/forecasts", question.replace(`"kind":"unbindable",`, kind))
      expect refusal.status() == 400 and refusal.text_at("field") == "script[1].kind"
    }
  })
}

// The root of /c/hosts is `hosts`.
fn container_host(hosts: Str) -> Text {
  net = `"root":"net:[4026532285]","propagation":{"kind":"shared","group":2}}`
  mounts = [
    `{"id":1,"path":"/","propagation":{"kind":"shared","group":1}}`,
    `{"id":2,"parent":1,"path":"/c/hosts","root":"`
      + hosts
      + `","propagation":{"kind":"shared","group":1}}`,
    `{"id":3,"parent":1,"path":"/run/netns/a",` + net,
    `{"id":4,"parent":1,"path":"/var/netns/a",` + net,
  ]

  script = [bind("/x", "/mnt"), bind("/x", "/run/netns/a")]
  `{"table":[` + mounts.join(",") + `],"script":` + json.encode(script) + "}"
}

test "a container host's roots are counted, and listed as they were posted" with scenarios {
  with_server(() => {
    red = sign_up("red")
    reply = finished(red, submit(red, container_host("/etc/hosts//deleted")))
    expect reply.text_at("report.steps.0.added") == "1"
    expect reply.text_at("report.steps.1.added") == "2" and reply.text_at("report.total") == "7"
    expect [1, 3, 5].map(row => reply.text_at("report.table.{row}.root"))
      == ["/etc/hosts//deleted", "net:[4026532285]", "net:[4026532285]"]

    for root in ["etc/hosts", "/etc//hosts"] {
      refused = red.post("/forecasts", container_host(root))
      expect refused.status() == 400 and refused.text_at("field") == "table[1].root"
    }
  })
}

const dev_host = """
  22 1 8:1 / / rw,relatime shared:1 - ext4 /dev/sda1 rw
  23 22 0:5 / /dev rw,nosuid shared:2 - devtmpfs udev rw,size=4k
  24 23 0:21 / /dev/pts rw shared:3 - devpts devpts rw,gid=5
  """

fn chroot_dev(text: Str) -> Text { mountinfo_body(text, [rbind("/dev", "/chroot/dev")]) }

// The mount that a finished forecast lists at `path`.
fn listed_at(reply: Reply, path: Str) -> Mount {
  table = json.decode<List<Mount>>(reply.json_at("report.table"))
  table.first_where(mount => mount.path == path) else panic("it isn't listed")
}

test "a host's mountinfo is forecast, however its lines are laid out" with scenarios {
  with_server(() => {
    red = sign_up("red")
    reply = finished(red, submit(red, chroot_dev(dev_host)))
    expect reply.text_at("report.posted") == "3" and reply.text_at("report.total") == "5"
    expect listed_at(reply, "/") == Mount { ..root_mount(peer(1)), id: 22, source: "/dev/sda1" }
    expect listed_at(reply, "/chroot/dev/pts").propagation == peer(3)
    expect listed_at(reply, "/chroot/dev/pts").source == "devpts"

    for text in [
      dev_host.lines().reversed().join("\n"),
      dev_host.replace("\n", "\n\n"),
      dev_host + "\n",
      dev_host.replace("22 1 ", "22 22 "),
      dev_host.replace("shared:2", "shared:2 later:7"),
    ] {
      again = finished(red, submit(red, chroot_dev(text)))
      expect again.json_at("report") == reply.json_at("report")
    }
  })
}

test "a mountinfo's slaves receive copies, and its unbindable mounts aren't bound" with scenarios {
  with_server(() => {
    red = sign_up("red")
    text = """
      1 1 0:1 / / rw - rootfs rootfs rw
      2 1 0:2 / /a rw shared:1 - tmpfs t rw
      3 1 0:2 / /b rw shared:2 master:1 - tmpfs t rw
      4 1 0:2 / /c rw master:2 - tmpfs t rw
      5 1 0:3 / /u rw unbindable - tmpfs t rw
      """

    script: List<Step> = [bind("/x", "/a/m"), bind("/u", "/v")]
    reply = finished(red, submit(red, mountinfo_body(text, script)))
    expect reply.text_at("report.steps.0.added") == "3"
    expect reply.json_at("report.steps.0.groups")
      == `[{"group":2,"receivers":"2","added":"2"},{"group":1,"receivers":"1","added":"1"}]`
    expect reply.text_at("report.steps.1.refused") == "source_is_unbindable"
    expect reply.text_at("report.total") == "8" and listed_at(reply, "/").propagation == :private

    // /c still receives when there's a group between it and group 2, in another namespace.
    further = text.replace("master:2", "master:9 propagate_from:2")
    again = finished(red, submit(red, mountinfo_body(further, script)))
    expect again.json_at("report") == reply.json_at("report")
  })
}

test "a mountinfo's roots, mount points and sources are listed decoded" with scenarios {
  with_server(() => {
    red = sign_up("red")
    text = [
      `1 0 8:1 / / rw - ext4 /dev/sda1 rw`,
      `2 1 8:2 /old\040logs//deleted /my\040disk rw - ext4 a\134040b\9 rw`,
      `3 1 0:4 net:[4026532285] /run/netns/n rw - nsfs - rw`,
      `4 1 0:9 / /t rw - tmpfs  rw`,
    ].join("\n")

    reply = finished(red, submit(red, mountinfo_body(text, [])))
    listed = ["/my disk", "/run/netns/n", "/t"].map(path => listed_at(reply, path))
    expect listed.map(each => each.id) == [2, 3, 4]
    expect listed.map(each => each.root) == ["/old logs//deleted", "net:[4026532285]", "/"]
    expect listed.map(each => each.source) == [`a\040b\9`, "-", ""]

    unmounted = finished(red, submit(red, mountinfo_body(text, [unmount("/my disk")])))
    expect unmounted.text_at("report.total") == "3"
  })
}

test "the same mounts are a repeat, whichever way they're posted" with scenarios {
  with_server(() => {
    red = sign_up("red")
    expect not was_reused(finished(red, submit(red, chroot_dev(dev_host))))

    table: List<Mount> = [
      Mount { id: 22, path: "/", source: "/dev/sda1", propagation: peer(1) },
      Mount { id: 23, parent: 22, path: "/dev", source: "udev", propagation: peer(2) },
      Mount { id: 24, parent: 23, path: "/dev/pts", source: "devpts", propagation: peer(3) },
    ]

    as_table = json.encode(Question { table, script: [rbind("/dev", "/chroot/dev")] })
    for repeat in [as_table, chroot_dev(dev_host.replace("relatime", "noatime"))] {
      expect was_reused(finished(red, submit(red, repeat)))
    }

    reply = finished(red, submit(red, chroot_dev(dev_host.replace(" shared:3", ""))))
    expect not was_reused(reply) and listed_at(reply, "/dev/pts").propagation == :private
    expect listed_at(reply, "/chroot/dev/pts").propagation == peer(3)
  })
}

// Returns the message of the 400 that a question gets for its mountinfo.
fn mountinfo_refusal(client: TestClient, question: Str) -> Text {
  reply = client.post("/forecasts", question)
  expect reply.status() == 400 and reply.text_at("field") == "mountinfo"
  expect statuses(client).is_empty()
  reply.text_at("message")
}

test "a bad mountinfo is refused, with the number of its bad line" with scenarios {
  with_server(() => {
    red = sign_up("red")
    for (line, reason) in [
      ("25 22 0:6 / /t rw shared:4", "it lacks a field"),
      ("25 22 0:6 / /t rw - tmpfs t", "it lacks a field"),
      ("25 22 0:6 / /t rw shared:x - tmpfs t rw", "an id, parent or group must be digits"),
      ("25 22 0:6 / /t rw shared:4 shared:5 - tmpfs t rw", "it has a tag twice"),
      ("25 22 0:6 / /t rw master:1 unbindable - tmpfs t rw", "it's unbindable as well as"),
      ("25 22 0:6 / /t/../u rw - tmpfs t rw", "its mount point must be absolute"),
      ("25 99 0:6 / /t rw - tmpfs t rw", "its parent isn't in the table"),
      ("24 22 0:6 / /t rw - tmpfs t rw", "another mount has this id"),
      ("25 99 0:6 / / rw - tmpfs t rw", "its parent isn't in the table"),
      ("25 25 0:6 / / rw - tmpfs t rw", "its parents don't lead to the root"),
      ("25 22 0:6 / /t rw shared:3 master:1 - tmpfs t rw", "its peers have a different master"),
    ] {
      message = mountinfo_refusal(red, chroot_dev("{dev_host}\n\n{line}"))
      expect message.starts_with("mountinfo: line 5: {reason}")
    }

    for text in ["", dev_host.lines()[1..].join("\n")] {
      expect mountinfo_refusal(red, chroot_dev(text)).starts_with("mountinfo: has no mount at /")
    }

    both = blowup(1).replace(`"script"`, `"mountinfo":` + json.quote(dev_host) + `,"script"`)
    expect mountinfo_refusal(red, both) == "mountinfo: can't be posted with a table"
  })
}

test "a mountinfo whose lines have run together is refused" with scenarios {
  with_server(() => {
    red = sign_up("red")
    expect red.put("/cap", `{"cap":5000}`).status() == 200
    script = self_binds(4)
    for joint in [" ", "\r", `\n`, ""] {
      question = mountinfo_body("{dev_host}\n".replace("\n", joint), script)
      expect mountinfo_refusal(red, question).starts_with("mountinfo: line 1: ")
    }

    question = mountinfo_body(dev_host.replace("\n24", " 24"), script)
    expect mountinfo_refusal(red, question).starts_with("mountinfo: line 2: ")

    for ending in ["\n", "\r\n"] {
      text = "{dev_host}\n".replace("\n", ending)
      reply = finished(red, submit(red, mountinfo_body(text, script)))
      expect reply.text_at("report.verdict") == "above_cap"
      expect reply.text_at("report.total") == "5418"
    }
  })
}

fn after_root(line: Str, script: List<Step> = []) -> Text {
  mountinfo_body("1 1 0:1 / / rw - ext4 d rw\n{line}", script)
}

test "a line whose fields are out of place is refused, and one that only looks odd isn't"
    with scenarios {
  with_server(() => {
    red = sign_up("red")
    for line in [
      "2 1 0:1 / /a shared:1 - ext4 d rw",
      "2 1 0:1 / /a unbindable - ext4 d rw",
      "2 1 0:2 / /my disk rw shared:1 - ext4 d rw",
      "2 1 0:2 / /my rows rw - ext4 d rw",
      "2 1 0:2 / /a rw - ext4 d rw 3 1 0:3 / /b",
    ] {
      expect mountinfo_refusal(red, after_root(line)).starts_with("mountinfo: line 2: ")
    }

    script = ["a", "b", "c"].map(name => rbind("/my disk", "/my disk/{name}"))
    for (line, total) in [
      (`2 1 0:2 / /c ro - 9p d rw,path=C:\My Files - Work;uid=0`, "9"),
      (`2 1 0:2 / /n ro,nosuid - nfs4 10:20 rw,addr=1:2`, "9"),
      (`2 1 0:2 / /my\040disk rw shared:1 - ext4 d rw`, "43"),
    ] {
      reply = finished(red, submit(red, after_root(line, script)))
      expect reply.text_at("report.posted") == "2" and reply.text_at("report.total") == total
    }
  })
}

test "an escape isn't decoded in a script's paths" with scenarios {
  with_server(() => {
    red = sign_up("red")
    line = `2 1 0:2 / /my\040disk rw shared:1 - ext4 d rw`
    for (disk, total, group) in [(`/my\040disk`, "9", "null"), ("/my disk", "43", "1")] {
      script = ["a", "b", "c"].map(name => rbind(disk, "{disk}/{name}"))
      reply = finished(red, submit(red, after_root(line, script)))
      expect reply.text_at("report.total") == total
      expect every at in 0..3 { reply.json_at("report.steps.{at}.groups.0.group") == group }
    }
  })
}

const cgroup_host = """
  1 1 0:1 / / rw - ext4 d rw
  2 1 0:9 /.. /a rw shared:1 - cgroup2 c rw
  3 1 0:9 /../x.slice /b rw shared:1 - cgroup2 c rw
  4 1 0:9 /../../x.slice /c rw shared:1 - cgroup2 c rw
  5 1 0:9 / /d rw shared:1 - cgroup2 c rw
  """

test "a host in a cgroup namespace is forecast, and its roots are listed as they were posted"
    with scenarios {
  with_server(() => {
    red = sign_up("red")
    script: List<Step> = [bind("/t", "/a/x.slice/m"), bind("/a/y", "/e")]
    reply = finished(red, submit(red, mountinfo_body(cgroup_host, script)))
    expect reply.text_at("report.steps.0.added") == "2" and reply.text_at("report.total") == "8"

    listed = json.decode<List<Mount>>(reply.json_at("report.table"))
    expect listed.map(each => "{each.path} {each.root}") == [
      "/ /",
      "/a /..",
      "/a/x.slice/m /t",
      "/b /../x.slice",
      "/b/m /t",
      "/c /../../x.slice",
      "/d /",
      "/e /../y",
    ]

    as_table = json.encode(Question { table: listed.filter(each => each.id <= 5), script })
    expect was_reused(finished(red, submit(red, as_table)))

    again = finished(red, submit(red, json.encode(Question { table: listed, script: [] })))
    expect again.json_at("report.table") == reply.json_at("report.table")
  })
}

test "anywhere but at the start of a root, .. is refused" with scenarios {
  with_server(() => {
    red = sign_up("red")
    for place in [".. /a", "/../ /a", "/a/.. /a", "/../a/../b /a", "/..//deleted /a", "/ /../a"] {
      question = after_root("2 1 0:9 {place} rw - cgroup2 c rw")
      expect mountinfo_refusal(red, question).starts_with("mountinfo: line 2: ")
    }

    for root in ["..", "/../", "/a/..", "/../a/../b", "/..//deleted"] {
      refused = red.post("/forecasts", container_host(root))
      expect refused.status() == 400 and refused.text_at("field") == "table[1].root"
    }

    for (path, field) in [
      ("/c/hosts", "table[1].path"),
      ("/x", "script[0].source"),
      ("/mnt", "script[0].target"),
    ] {
      refused = red.post("/forecasts", container_host("/").replace(path, "/../a"))
      expect refused.status() == 400 and refused.text_at("field") == field
    }
  })
}

// Returns a client that has a new key of `owner`'s, and the path that revokes it.
fn new_key(owner: TestClient, name: Str) -> (TestClient, Text) {
  reply = owner.post("/keys", "label={name}+ci&password={name}+password", :form)
  script = as_user("{name} ci").with_header("authorization", "Bearer {reply.text_at("key")}")
  (script, "/keys/{reply.text_at("id")}")
}

test "a key works on its team's forecasts, and nothing else, until it's revoked" with scenarios {
  with_server(() => {
    (red, blue) = (sign_up("red"), sign_up("blue"))
    expect red.post("/keys", "label=ci&password=a+wrong+guess", :form).status() == 403
    (script, key_path) = new_key(red, "red")
    expect red.get("/keys").text_at("keys.0.label") == "red ci"

    path = submit(script, blowup(2))
    expect finished(script, path).text_at("report.total") == "6" and red.get(path).status() == 200
    expect new_key(blue, "blue").0.get(path).status() == 404

    expect script.put("/cap", `{"cap":100000}`).status() == 401
    expect script.post("/keys", "label=more&password=red+password", :form).status() == 401
    expect script.delete(key_path).status() == 401 and script.delete("/me").status() == 401

    expect blue.delete(key_path).status() == 404 and red.delete(key_path).status() == 204
    expect script.get(path).status() == 401
  })
}

test "a key outlasts the session that made it, and not its account" with scenarios {
  with_server(() => {
    red = sign_up("red")
    script = new_key(red, "red").0
    expect red.post("/logout", "").status() == 204
    expect red.get("/forecasts").status() == 401 and script.get("/forecasts").status() == 200

    expect log_in("red").delete("/me").status() == 204
    expect script.get("/forecasts").status() == 401
  })
}

// Submits forecasts until the last one is waiting behind others, and returns its path.
fn left_waiting(client: TestClient) -> Text {
  _ = tasks.map_index(20, at => submit(client, blowup(1, "ahead{at}")))
  submit(client, blowup(3))
}

test "a key deletes its team's finished forecasts, and no others" with scenarios {
  with_server(() => {
    (red, blue) = (sign_up("red"), sign_up("blue"))
    script = new_key(red, "red").0
    (own, others) = (submit(red, blowup(2)), submit(blue, blowup(2)))
    _ = (finished(red, own), finished(blue, others))
    expect script.delete(others).status() == 404 and blue.get(others).status() == 200
    expect script.delete(own).status() == 204 and script.get(own).status() == 404

    waiting = left_waiting(script)
    expect script.delete(waiting).status() == 409
    expect finished(script, waiting).text_at("report.total") == "42"

    blues = left_waiting(blue)
    expect script.delete(blues).status() == 404 and blue.get(blues).text_at("status") == "waiting"
    expect blue.delete(blues).status() == 204
  })
}

test "keys that race a forecast's worker either delete it once or leave it to finish"
    with scenarios {
  with_server(() => {
    red = sign_up("red")
    script = new_key(red, "red").0
    (path, replies) = simulate(only: [], () => {
      path = submit(script, blowup(3))
      (path, tasks.map_index(3, _ => script.delete(path).status()))
    })

    if replies.has(204) {
      expect replies.count(status => status == 204) == 1 and red.get(path).status() == 404
      expect replies.all(status => status is 204 | 404 | 409)
    } else {
      expect replies == [409, 409, 409] and finished(red, path).text_at("report.total") == "42"
    }
  })
}

test "an old session needs the password to delete the account" with scenarios {
  with_server(() => {
    red = sign_up("red")
    wait(day)
    expect red.delete("/me").status() == 403
    expect red.call("DELETE", "/me", `{"password":"red password"}`).status() == 204
  })
}

// The next three tests find each route by themselves. If one of them can't make a request work,
// send that route one here.
fn set_up_team(name: Str) -> Customer {
  (owner, spare) = (sign_up(name), log_in(name))
  _ = submit(owner, blowup(2, name))
  (script, _) = new_key(owner, name)
  (old_script, key_path) = new_key(owner, name)
  Customer {
    people: [owner, script],
    leavers: [
      (spare, spare.new_request("POST", "/logout", "")),
      (old_script, owner.new_request("DELETE", key_path, "")),
    ],
  }
}

test "each route keeps teams apart" with scenarios {
  set_time_limit(5m)
  access_test.run(with_server, set_up_team)
}

test "no sequence of requests breaks a rule" (seed: request_search.Seed) with scenarios {
  request_search.run(with_server, seed, set_up_team)
}

test "nobody else can tell what a team has done" with scenarios {
  two_worlds.run(with_server, worlds => {
    (red, blue) = (set_up_team("red").people[0], set_up_team("blue").people[0])
    _ = worlds.secretly(owner: red, outsiders: [blue, anonymous()], () => {
      _ = red.put("/cap", `{"cap":7}`)
      red.post("/forecasts", blowup(3))
    })
  })
}
