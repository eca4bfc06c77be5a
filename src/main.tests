// These tests run the real server on a simulated network, disk and clock.
import json
import system { Disk }
import tasks
import server/access_test { Customer }
import server/request_search
import server/scenarios {
  Reply, TestClient, anonymous, as_user, becomes_true, checkpoint, consistently, day, kill,
  power_loss, read_file_bytes, remove_file, send_sigterm, set_disk_fault, start, main_host, wait,
  write_file,
}
import server/two_worlds
import ./dump_file { sample_dump }
import ./slow_reads { SlowReads, long_check, small_file_bytes }

fn with_server(scenario: fn()) { scenarios.run(main, scenario) }

fn sign_up(name: Str) -> TestClient {
  as_user(name).with_login(anonymous().post("/join", "name={name}&password={name}+password", :form))
}

// Returns the new team's path.
fn found_team(owner: TestClient) -> Text {
  "/teams/{owner.post("/teams", json.object().put("name", owner.name).finish()).text_at("id")}"
}

fn invite(owner: TestClient, team: Str) -> Text {
  owner.post("{team}/invitations", "").text_at("code")
}

fn accept(person: TestClient, code: Str) -> Reply {
  person.post("/memberships", json.object().put("code", code).finish())
}

// Returns the path of someone's seat in a team.
fn seat_of(person: TestClient, team: Str) -> Text {
  list = person.get("{team}/members")
  for at in 0..list.int_at("members.size") {
    if list.text_at("members.{at}.name") == person.name {
      return "{team}/members/{list.text_at("members.{at}.id")}"
    }
  }

  panic("they aren't in the team")
}

fn add_member(owner: TestClient, team: Str, person: TestClient) -> Text {
  expect accept(person, invite(owner, team)).status() == 201
  seat_of(person, team)
}

const as_owner = `{"role":"owner"}`
const as_member = `{"role":"member"}`

const soc_resets = `
  [
    {"signal": "por_n", "active": "low", "min_hold": 2},
    {"signal": "core_rst", "active": "high", "min_hold": 3, "after": ["por_n"],
     "quiet": [{"signal": "tx"}, {"signal": "cs_n", "level": "high"}]}
  ]
  `

fn save_rules(client: TestClient, team: Str, resets: Str = soc_resets) -> Reply {
  client.post("{team}/rule-sets", "\{\"name\":\"{client.name} rules\",\"resets\":{resets}}")
}

// Returns the new rule set's path.
fn add_rules(client: TestClient, team: Str, resets: Str = soc_resets) -> Text {
  "{team}/rule-sets/{save_rules(client, team, resets).text_at("id")}"
}

const clean_trace = """
  cycle,por_n,core_rst,tx,cs_n
  10,0,1,00,1
  11,0,1,00,1
  12,1,1,00,1
  13,1,0,3f,0
  """

fn upload(client: TestClient, rules: Str, file: Str = clean_trace) -> Reply {
  upload_with(client, rules, file, "name={client.name}.csv")
}

fn upload_with(client: TestClient, rules: Str, file: Str, query: Str) -> Reply {
  client.post("{rules}/traces?{query}", file, :text)
}

// Returns the new trace's path.
fn add_trace(client: TestClient, rules: Str, file: Str = clean_trace) -> Text {
  "{rules.cut_text("/rule-sets/").0}/traces/{upload(client, rules, file).text_at("id")}"
}

fn is_checked(client: TestClient, trace: Str) -> Bool {
  client.get(trace).text_at("verdict") != "waiting"
}

fn report_for(client: TestClient, trace: Str) -> Reply {
  expect becomes_true(15m, () => is_checked(client, trace))
  client.get(trace)
}

// core_rst deasserts along with por_n, a cycle too soon, and tx isn't quiet before that.
const bad_trace = """
  cycle,por_n,core_rst,tx,cs_n
  10,0,1,00,1
  11,0,1,08,1
  12,1,0,00,1
  """

test "anyone who has signed in may found a team" with scenarios {
  with_server(() => {
    expect anonymous().post("/teams", `{"name":"red"}`).status() == 401
    ann = sign_up("ann")
    expect ann.post("/teams", `{"name":""}`).status() == 400
    expect ann.post("/teams", `{"name":"red"}`).text_at("name") == "red"
  })
}

test "an owner invites and removes members, and a member can only leave" with scenarios {
  with_server(() => {
    (ann, bo, cy) = (sign_up("ann"), sign_up("bo"), sign_up("cy"))
    team = found_team(ann)
    expect bo.get("{team}/members").status() == 404
    (bo_seat, cy_seat) = (add_member(ann, team, bo), add_member(ann, team, cy))
    expect bo.get("/teams").text_at("teams.0.role") == "member"

    expect bo.post("{team}/invitations", "").status() == 403
    expect bo.put(bo_seat, as_owner).status() == 403
    expect bo.delete(cy_seat).status() == 403
    expect bo.delete(bo_seat).status() == 204
    expect ann.delete(cy_seat).status() == 204
    expect cy.get("/teams").int_at("teams.size") == 0
  })
}

test "when two people use one invitation at once, only one gets in" with scenarios {
  with_server(() => {
    (ann, others) = (sign_up("ann"), [sign_up("bo"), sign_up("cy")])
    code = invite(ann, found_team(ann))
    expect accept(ann, code).status() == 409
    statuses = simulate(only: [], () => tasks.map(others, other => accept(other, code).status()))
    expect statuses.sorted() == [201, 404]
  })
}

test "an invitation ends in a week, or once it's withdrawn or its maker isn't an owner"
    with scenarios {
  with_server(() => {
    (ann, bo, cy) = (sign_up("ann"), sign_up("bo"), sign_up("cy"))
    team = found_team(ann)
    bo_seat = add_member(ann, team, bo)
    _ = ann.put(bo_seat, as_owner)
    code = invite(bo, team)
    match each(0..4) {
      0 => wait(7 * day)
      1 => _ = ann.delete("{team}/invitations")
      2 => _ = ann.put(bo_seat, as_member)
      else => _ = ann.delete(bo_seat)
    }

    expect accept(cy, code).status() == 404
  })
}

test "when both owners step down at once, one has to stay" with scenarios {
  with_server(() => {
    (ann, bo) = (sign_up("ann"), sign_up("bo"))
    team = found_team(ann)
    owners = [(ann, seat_of(ann, team)), (bo, add_member(ann, team, bo))]
    expect ann.put(owners[1].1, as_owner).status() == 204
    statuses = simulate(only: [], () => {
      tasks.map(owners, ((owner, seat)) => owner.put(seat, as_member).status())
    })

    expect statuses.sorted() == [204, 409]
  })
}

test "a rule set is saved, survives a crash and can be deleted" with scenarios {
  with_server(() => {
    ann = sign_up("ann")
    team = found_team(ann)
    rules = add_rules(ann, team)
    kill()
    start([])
    expect ann.get("{team}/rule-sets").text_at("rule_sets.0.name") == "ann rules"
    expect ann.get(rules).json_at("resets.1.quiet.0") == `{"signal":"tx","level":"low","grace":0}`
    expect ann.delete(rules).status() == 204
    expect ann.get(rules).status() == 404
  })
}

test "a rule set whose order has a loop is refused, and isn't saved" with scenarios {
  with_server(() => {
    ann = sign_up("ann")
    team = found_team(ann)
    refused = save_rules(ann, team, soc_resets.replace("2}", `2, "after": ["core_rst"]}`))
    expect refused.status() == 400 and refused.text_at("error") == "order_loop"
    expect refused.text_at("message").ends_with("could never deassert: por_n, core_rst")
    expect ann.get("{team}/rule-sets").int_at("rule_sets.size") == 0
  })
}

test "a mistake in a rule set is refused, so that no rule is silently dropped" with scenarios {
  with_server(() => {
    ann = sign_up("ann")
    team = found_team(ann)
    for (right, wrong) in [("after", "afer"), (`["por_n"]`, `["por"]`), ("3", "0"), ("high", "1")] {
      expect save_rules(ann, team, soc_resets.replace(right, wrong)).status() == 400
    }
  })
}

test "a signal's name that no header could have is refused" with scenarios {
  with_server(() => {
    ann = sign_up("ann")
    refused = save_rules(ann, found_team(ann), soc_resets.replace("tx", "tx "))
    expect refused.status() == 400 and refused.text_at("error") == "bad_rule_set"
  })
}

test "an upload is kept through a power loss, and holds on to its rule set" with scenarios {
  with_server(() => {
    ann = sign_up("ann")
    team = found_team(ann)
    expect upload(ann, "{team}/rule-sets/none").status() == 404
    rules = add_rules(ann, team)
    trace = add_trace(ann, rules)
    power_loss()
    start([])
    expect ann.get("{team}/traces").int_at("traces.0.bytes") == clean_trace.size
    expect ann.get("{trace}/file").body == clean_trace

    expect ann.delete(rules).status() == 409
    expect ann.delete(trace).status() == 204
    expect ann.get("{trace}/file").status() == 404
    expect ann.delete(rules).status() == 204
  })
}

test "when a rule set is deleted during an upload to it, just one succeeds" with scenarios {
  with_server(() => {
    ann = sign_up("ann")
    rules = add_rules(ann, found_team(ann))
    statuses = simulate(only: [], () => {
      tasks.all(() => upload(ann, rules).status(), () => ann.delete(rules).status())
    })

    expect statuses is (202, 409) | (404, 204)
  })
}

test "someone who is removed while they upload saves nothing" with scenarios {
  with_server(() => {
    (ann, bo) = (sign_up("ann"), sign_up("bo"))
    team = found_team(ann)
    (bo_seat, rules) = (add_member(ann, team, bo), add_rules(ann, team))
    statuses = tasks.all(
      () => upload(bo.with_slow_body(10s), rules).status(),
      () => {
        wait(5s)
        ann.delete(bo_seat).status()
      },
    )

    expect statuses == (404, 204) and ann.get("{team}/traces").int_at("traces.size") == 0
  })
}

fn first_violations(report: Reply) -> List<Text> {
  List.filled_by(report.int_at("rules.size"), at => {
    "{report.text_at("rules.{at}.rule")}: {report.json_at("rules.{at}.first_violation")}"
  })
}

test "a report gives the first violating cycle for every rule" with scenarios {
  with_server(() => {
    ann = sign_up("ann")
    rules = add_rules(ann, found_team(ann))
    expect report_for(ann, add_trace(ann, rules)).text_at("verdict") == "clean"

    report = report_for(ann, add_trace(ann, rules, bad_trace))
    expect report.text_at("verdict") == "violated"
    expect report.int_at("first_cycle") == 10 and report.int_at("last_cycle") == 12
    expect first_violations(report) == [
      "por_n is held for at least 2 cycles: null",
      "por_n is deasserted when the trace ends: null",
      "core_rst is held for at least 3 cycles: 12",
      "core_rst is deasserted when the trace ends: null",
      "core_rst deasserts after por_n: 12",
      "tx is low while core_rst is asserted: 11",
      "cs_n is high while core_rst is asserted: null",
    ]
  })
}

// Uploads a trace that has a column for each wave, such as "rst: x 1 0". Returns the kind and cycle
// of each violation.
fn violations_in(client: TestClient, rules: Str, waves: [Str]) -> List<Text> {
  columns = waves.map(wave => wave.replace(":", "").words().map(word => "{word}"))
  rows = List.filled_by(columns[0].size, at => {
    label = if at == 0 { "cycle" } else { "{at - 1}" }
    "{label},{columns.map(column => column[at]).join(",")}"
  })

  report = report_for(client, add_trace(client, rules, rows.join("\n")))
  found = List
    .filled_by(report.int_at("rules.size"), at => {
      "{report.text_at("rules.{at}.kind")} {report.json_at("rules.{at}.first_violation")}"
    })
    .filter(each => not each.ends_with("null"))

  expect report.text_at("verdict") == if found.is_empty() { "clean" } else { "violated" }
  found
}

const tx_resets =
  `[{"signal": "rst", "active": "high", "min_hold": 3, "quiet": [{"signal": "tx"}]}]`

test "a run that starts unknown raises no false alarm, and hides no real one" with scenarios {
  with_server(() => {
    ann = sign_up("ann")
    rules = add_rules(ann, found_team(ann), tx_resets)
    expect violations_in(ann, rules, ["rst: x x 0 1 1 1 0", "tx: x x 0 0 0 0 1"]) == []
    expect violations_in(ann, rules, ["rst: x x 1 1 0", "tx: x x 0 1 0"]) == ["hold 4", "quiet 3"]
    expect violations_in(ann, rules, ["rst: x x x", "tx: x x x"]) == ["hold 2", "deassert 2"]
    expect violations_in(ann, rules, ["rst: x 1 1 1 x 0", "tx: x 0 0 0 x 0"])
      == ["hold 5", "quiet 4"]
  })
}

test "each line has its own start-up, in which a later line may not leave reset" with scenarios {
  with_server(() => {
    ann = sign_up("ann")
    resets = `
      [{"signal": "a", "active": "high", "min_hold": 1},
       {"signal": "b", "active": "high", "min_hold": 1, "after": ["a"]}]
      `
    rules = add_rules(ann, found_team(ann), resets)
    expect violations_in(ann, rules, ["a: x 0 1 0 0", "b: x 0 1 1 0"]) == []
    expect violations_in(ann, rules, ["a: x x x 1 0 0", "b: x 1 0 0 0 0"]) == ["order 2"]
  })
}

fn with_grace(grace: Str) -> Text { tx_resets.replace(`"tx"`, `"tx", "grace": ` + grace) }

test "an output isn't checked in the grace that each reset begins with" with scenarios {
  with_server(() => {
    ann = sign_up("ann")
    team = found_team(ann)
    (rules, strict) = (add_rules(ann, team, with_grace("1")), add_rules(ann, team, tx_resets))
    twice = "rst: x 1 1 1 0 1 1 1 0"
    expect violations_in(ann, rules, [twice, "tx: x x 0 0 1 1 0 0 1"]) == []
    expect violations_in(ann, rules, [twice, "tx: x x 0 0 1 1 1 0 1"]) == ["quiet 6"]
    expect violations_in(ann, strict, [twice, "tx: x x 0 0 1 1 0 0 1"]) == ["quiet 1"]
    expect violations_in(ann, rules, ["rst: 1 1 x 1 1 1 0", "tx: 1 0 0 1 0 0 0"])
      == ["hold 2", "quiet 3"]
  })
}

test "a grace is saved only if it's a whole number below its line's minimum" with scenarios {
  with_server(() => {
    ann = sign_up("ann")
    team = found_team(ann)
    for grace in ["3", "-1", "1.5", "null", `"1"`, "9007199254740992", "99999999999999999999"] {
      expect save_rules(ann, team, with_grace(grace)).status() == 400
    }

    expect save_rules(ann, team, with_grace("3")).text_at("message")
      == "the grace of tx has to be less than the min_hold of rst"
    expect ann.get("{team}/rule-sets").int_at("rule_sets.size") == 0
    expect ann.get(add_rules(ann, team, with_grace("2"))).int_at("resets.0.quiet.0.grace") == 2
  })
}

test "a rule's sentence gives its grace, in the report and the spreadsheet" with scenarios {
  with_server(() => {
    ann = sign_up("ann")
    (grace, cycles): (Text, Text) = each(("1", "1 cycle"), ("2", "2 cycles"))
    rules = add_rules(ann, found_team(ann), with_grace(grace))
    trace = add_trace(ann, rules, "cycle,rst,tx\n0,1,1\n1,1,1\n2,1,1\n3,0,1")
    sentence = "tx is low while rst is asserted, after a grace of {cycles}"
    expect report_for(ann, trace).text_at("rules.2.rule") == sentence
    expect sheet_for(ann, trace).body.lines()[1] == "{grace},quiet,rst,tx,\"{sentence}\""
  })
}

test "a trace is checked and reported against its own rule set, and not the team's others"
    with scenarios {
  with_server(() => {
    ann = sign_up("ann")
    team = found_team(ann)
    minimums = [2, 3, 1]
    rule_sets = minimums.map(minimum => {
      add_rules(
        ann,
        team,
        `[{"signal": "por_n", "active": "low", "min_hold": N}]`.replace("N", "{minimum}"),
      )
    })

    traces = rule_sets.map(rules => add_trace(ann, rules))
    expect traces.map(trace => first_violations(report_for(ann, trace))[0]) == [
      "por_n is held for at least 2 cycles: null",
      "por_n is held for at least 3 cycles: 12",
      "por_n is held for at least 1 cycle: null",
    ]

    list = ann.get("{team}/traces")
    expect List.filled_by(3, at => list.text_at("traces.{at}.verdict"))
      == ["clean", "violated", "clean"]
  })
}

test "a file that can't be read to its end isn't clean, and its report says why" with scenarios {
  with_server(() => {
    ann = sign_up("ann")
    rules = add_rules(ann, found_team(ann))
    (file, problem): (Text, Text) = each(
      (clean_trace + "\n14,1", "line 6 should have 5 cells, as the header does"),
      ("", "the trace has no cycles"),
    )

    report = report_for(ann, add_trace(ann, rules, file))
    expect report.text_at("verdict") == "unreadable" and report.text_at("problem") == problem
  })
}

// Returns the path of the one trace that's on the server's disk.
fn only_upload() -> Text {
  paths = main_host().edit_disk(disk => disk.files.keys())
  [path] = paths.filter(each => each.starts_with("data/blobs/") and not each.ends_with("-kit"))
    else panic("the files are {paths}")
  path
}

test "a trace that's damaged on the disk gets no verdict until it's restored" with scenarios {
  scenarios.run(main_with_slow_reads, () => {
    ann = sign_up("ann")
    file = clean_trace + "\n".repeat(small_file_bytes) + "14,0,0,00,1"
    trace = add_trace(ann, add_rules(ann, found_team(ann)), file)
    kill()

    // Either kind of damage would leave a clean trace.
    path = only_upload()
    stored = read_file_bytes(path) else panic("the trace isn't at {path}")
    write_file(path, each(stored.replace("14,0", "14,1"), copy stored[..clean_trace.size]))
    start([])
    expect consistently(2 * long_check, () => not is_checked(ann, trace))

    write_file(path, stored)
    expect report_for(ann, trace).int_at("rules.1.first_violation") == 14
  })
}

const failed_check =
  "the check failed on the server and will be tried again, or you can upload the trace anew"

// Returns the problem of a team's oldest trace, which has to be the same in its report and its
// list.
fn problem_of(client: TestClient, trace: Str) -> Text? {
  list = client.get(trace.cut_last('/').0)
  listed =
    json.parse(list.json_at("traces.{list.int_at("traces.size") - 1}")).at("problem").opt_text()
  expect json.parse(client.get(trace).body).at("problem").opt_text() == listed
  listed
}

// Its check takes `long_check` under `main_with_slow_reads`.
fn add_slow_trace(client: TestClient, rules: Str) -> Text {
  add_trace(client, rules, clean_trace + "\n".repeat(small_file_bytes))
}

test "a trace has a problem from its first failed check until it's checked" with scenarios {
  scenarios.run(main_with_slow_reads, () => {
    ann = sign_up("ann")
    rules = add_rules(ann, found_team(ann))
    trace = add_slow_trace(ann, rules)
    expect problem_of(ann, trace) is none
    kill()

    path = only_upload()
    stored = read_file_bytes(path) else panic("the trace isn't at {path}")
    match each(0..3) {
      0 => write_file(path, stored.replace("13,1", "13,!"))
      1 => write_file(path, stored[..stored.size - 1])
      else => remove_file(path)
    }

    // The problem doesn't wait for the second try, which is a second later.
    started = checkpoint()
    start([])
    while not started.was_logged("failed, so it will be retried") { wait(100ms) }
    expect problem_of(ann, trace) == failed_check and not is_checked(ann, trace)
    expect ann.get("{trace}/violations.csv").status() == 409

    anew = report_for(ann, add_slow_trace(ann, rules))
    expect anew.text_at("verdict") == "clean" and not anew.contains("problem")
    kill()
    write_file(path, stored)
    start([])
    expect consistently(long_check - 1s, () => problem_of(ann, trace) == failed_check)
    expect report_for(ann, trace).text_at("verdict") == "clean"
    expect problem_of(ann, trace) is none
  })
}

test "a trace has no problem while it's queued, or because a restart cut its check short"
    with scenarios {
  scenarios.run(main_with_slow_reads, () => {
    ann = sign_up("ann")
    team = found_team(ann)
    rules = add_rules(ann, team)
    traces = List.filled_by(3, _ => add_trace(ann, rules, clean_trace + "\n".repeat(1 << 18)))
    wait(1s)
    if each(false, true) { kill() } else { send_sigterm() }
    start([])
    expect count_waiting(ann, team) == 3
    while count_waiting(ann, team) > 0 {
      expect not traces.any(trace => ann.get(trace).contains("problem"))
      wait(5s)
    }
  })
}

test "a check that runs out of time gives its trace a problem too" with scenarios {
  scenarios.run(main_with_slow_reads, () => {
    ann = sign_up("ann")
    trace = add_trace(ann, add_rules(ann, found_team(ann)), clean_trace + "\n".repeat(24 << 20))
    wait(2h - 1m, jumps: 1_000)  // With fewer, a jump of the clock would time out one read.
    expect problem_of(ann, trace) is none
    since = checkpoint()
    if each(false, true) {  // The server is killed before the next try.
      while not since.was_logged("failed, so it will be retried") { wait(100ms) }
      kill()
      start([])
    }

    wait(2m)
    expect problem_of(ann, trace) == failed_check
  })
}

test "a trace can be deleted before, as or after its check fails" with scenarios {
  scenarios.run(main_with_slow_reads, () => {
    ann = sign_up("ann")
    trace = add_slow_trace(ann, add_rules(ann, found_team(ann)))
    kill()
    path = only_upload()
    write_file(
      path,
      (read_file_bytes(path) else panic("it isn't at {path}")).replace("13,1", "13,0"),
    )
    start([])
    wait(each(1s, long_check, long_check + 5s))
    expect simulate(only: [], () => ann.delete(trace).status()) == 204

    // A try that has begun may still fail, but it notes nothing, and there's no other.
    deleted = checkpoint()
    wait(long_check + 1s)
    later = checkpoint()
    wait(2 * long_check)
    expect not deleted.was_logged("couldn't note") and not later.was_logged("failed")
  })
}

fn sheet_for(client: TestClient, trace: Str) -> Reply {
  _ = report_for(client, trace)
  client.get("{trace}/violations.csv")
}

test "the spreadsheet lists the violations, earliest first" with scenarios {
  with_server(() => {
    ann = sign_up("ann")
    rules = add_rules(ann, found_team(ann))
    heading = "first_violation,kind,reset,other_signal,rule"
    sheet = sheet_for(ann, add_trace(ann, rules, bad_trace))
    expect sheet.header("content-disposition").starts_with("attachment")
    expect sheet.bytes().starts_with("\u{feff}")  // Excel needs this to read UTF-8.
    expect sheet.body.lines() == [
      heading,
      "11,quiet,core_rst,tx,tx is low while core_rst is asserted",
      "12,hold,core_rst,,core_rst is held for at least 3 cycles",
      "12,order,core_rst,por_n,core_rst deasserts after por_n",
    ]

    expect sheet_for(ann, add_trace(ann, rules)).body.lines() == [heading]
    expect sheet_for(ann, add_trace(ann, rules, "not a trace")).status() == 409
  })
}

// Excel shows a longer number as 1.23457E+11, and keeps only 15 of its digits.
test "a cycle of over 11 digits is marked as text, so that a spreadsheet doesn't round it"
    with scenarios {
  with_server(() => {
    ann = sign_up("ann")
    rules = add_rules(ann, found_team(ann), `[{"signal": "rst", "active": "high", "min_hold": 1}]`)
    for cell in ["0", "99999999999", `"'100000000000"`, `"'9007199254740991"`] {
      cycle = cell.replace(`"`, "").replace("'", "")
      sheet = sheet_for(ann, add_trace(ann, rules, "cycle,rst\n{cycle},1"))
      expect sheet.body.lines()[1].cut(',').0 == cell
    }
  })
}

test "a signal's name can't run as a formula in the spreadsheet" with scenarios {
  with_server(() => {
    ann = sign_up("ann")
    rules = add_rules(ann, found_team(ann), soc_resets.replace("tx", "=A1"))
    sheet = sheet_for(ann, add_trace(ann, rules, bad_trace.replace("tx", "=A1")))
    expect sheet.body.count("=A1") == 2 and sheet.body.count("'=A1") == 2
  })
}

fn upload_dump(
  client: TestClient,
  rules: Str,
  dump: Str,
  query: Str = "clock=clk&scope=tb",
) -> Reply {
  upload_with(client, rules, dump, query)
}

// Returns the new trace's path.
fn add_dump(client: TestClient, rules: Str, dump: Str, query: Str = "clock=clk&scope=tb") -> Text {
  "{rules.cut_text("/rule-sets/").0}/traces/{upload_dump(client, rules, dump, query).text_at("id")}"
}

// `sample_dump` is clean by these, and fails the hold of `tx_resets`.
const dump_resets = tx_resets.replace("3", "2")

test "an upload with a clock is checked as a dump, and is shown with its clock and scope"
    with scenarios {
  with_server(() => {
    ann = sign_up("ann")
    team = found_team(ann)
    trace = add_dump(ann, add_rules(ann, team, dump_resets), sample_dump)
    power_loss()
    start([])
    report = report_for(ann, trace)
    expect report.text_at("verdict") == "clean" and report.text_at("name") == "trace.vcd"
    expect report.int_at("first_cycle") == 0 and report.int_at("last_cycle") == 2
    expect report.text_at("clock") == "clk" and report.text_at("scope") == "tb"
    list = ann.get("{team}/traces")
    expect list.text_at("traces.0.clock") == "clk" and list.text_at("traces.0.scope") == "tb"
    expect ann.get("{trace}/file").body == sample_dump

    in_full = add_rules(ann, team, dump_resets.replace("rst", "tb.rst").replace("tx", "tb.tx"))
    unscoped = report_for(ann, add_dump(ann, in_full, sample_dump, "clock=tb.clk&name=run.csv"))
    expect unscoped.text_at("verdict") == "clean" and unscoped.text_at("name") == "run.csv"
    expect not unscoped.contains("scope")
  })
}

test "a clock or a scope that's empty or too long is refused, and so is a scope alone"
    with scenarios {
  with_server(() => {
    ann = sign_up("ann")
    team = found_team(ann)
    (rules, longest) = (add_rules(ann, team, dump_resets), "n".repeat(200))
    empty: List<Text> = ["clock=", "clock=clk&scope=", "clock=&scope=", "scope=", "name="]
    for query in empty + ["scope=tb", "clock={longest}n", "clock=clk&scope={longest}n"] {
      expect upload_dump(ann, rules, sample_dump, query).status() == 400
    }

    expect upload_dump(ann, rules, sample_dump, "scope=tb").text_at("message")
      == "it can't have a scope without a clock"
    expect ann.get("{team}/traces").int_at("traces.size") == 0
    expect upload_dump(ann, rules, sample_dump, "clock={longest}&scope={longest}").status() == 202
    expect upload_dump(ann, rules, sample_dump, "").text_at("name") == "trace.csv"
  })
}

test "a dump's report and spreadsheet give the time of each violation" with scenarios {
  with_server(() => {
    ann = sign_up("ann")
    team = found_team(ann)
    rules = add_rules(ann, team, tx_resets)
    trace = add_dump(ann, rules, sample_dump.replace("#15", "#12 b101 #\n#15"))
    report = report_for(ann, trace)
    expect List.filled_by(3, at => report.json_at("rules.{at}.time"))
      == [`"25 ns"`, "null", `"15 ns"`]

    heading = "first_violation,kind,reset,other_signal,rule,time"
    expect sheet_for(ann, trace).body.lines() == [
      heading,
      "1,quiet,rst,tx,tx is low while rst is asserted,15 ns",
      "2,hold,rst,,rst is held for at least 3 cycles,25 ns",
    ]

    clean = add_dump(ann, add_rules(ann, team, dump_resets), sample_dump)
    expect sheet_for(ann, clean).body.lines() == [heading]
  })
}

test "a spreadsheet keeps a time exact, however long it is" with scenarios {
  with_server(() => {
    ann = sign_up("ann")
    rules = add_rules(ann, found_team(ann), tx_resets)
    for (timescale, time, cell) in [
      ("$timescale 100 fs $end", "9223372036854775807", "922337203685477580700 fs"),
      ("", "9223372036854775807", `"'9223372036854775807"`),
      ("", "25", "25"),
    ] {
      dump = sample_dump.replace("$timescale 1 ns $end", timescale).replace("25", time)
      expect sheet_for(ann, add_dump(ann, rules, dump)).body.lines()[1].cut_last(',').1 == cell
    }
  })
}

test "a CSV trace's report has no times, clock or scope" with scenarios {
  with_server(() => {
    ann = sign_up("ann")
    report = report_for(ann, add_trace(ann, add_rules(ann, found_team(ann)), bad_trace))
    expect not ["time", "clock", "scope"].any(field => report.contains(field))
    expect report.json_at("rules.0")
      == `{"kind":"hold","reset":"por_n","other_signal":null,`
        + `"rule":"por_n is held for at least 2 cycles","first_violation":null}`
  })
}

test "a dump that's unreadable says why, and has no results" with scenarios {
  with_server(() => {
    ann = sign_up("ann")
    rules = add_rules(ann, found_team(ann), dump_resets)
    trace = add_dump(ann, rules, sample_dump.replace("#20", "#12"))
    report = report_for(ann, trace)
    expect report.text_at("verdict") == "unreadable" and not report.contains("rules")
    expect report.text_at("problem") == "on line 12, the time goes backwards"
    expect sheet_for(ann, trace).status() == 409

    as_csv = report_for(ann, add_dump(ann, rules, sample_dump, query: ""))
    expect as_csv.text_at("verdict") == "unreadable"
    expect as_csv.text_at("problem").contains("needs a clock")
  })
}

const rst_resets = `[{"signal": "rst", "active": "high", "min_hold": 2}]`
const small_trace = "cycle,rst\n0,1\n1,0\n"

test "only an urgent trace is shown as urgent, and it gets the same findings" with scenarios {
  with_server(() => {
    ann = sign_up("ann")
    team = found_team(ann)
    rules = add_rules(ann, team, rst_resets)
    for query in ["urgent=true", "urgent=false", ""] {
      accepted = upload_with(ann, rules, small_trace, query)
      expect accepted.status() == 202
      trace = "{team}/traces/{accepted.text_at("id")}"
      report = report_for(ann, trace)
      for shown in [accepted.body, ann.get("{team}/traces").json_at("traces.0"), report.body] {
        if query == "urgent=true" {
          expect json.parse(shown).at("urgent").bool()
        } else {
          expect not shown.contains("urgent")
        }
      }

      expect first_violations(report)
        == ["rst is held for at least 2 cycles: 1", "rst is deasserted when the trace ends: null"]
      expect sheet_for(ann, trace).body.lines() == [
        "first_violation,kind,reset,other_signal,rule",
        "1,hold,rst,,rst is held for at least 2 cycles",
      ]
    }
  })
}

test "an upload is refused unless its urgent is true or false" with scenarios {
  with_server(() => {
    ann = sign_up("ann")
    team = found_team(ann)
    rules = add_rules(ann, team, rst_resets)
    for value in ["=yes", "=1", "=", "", "=0", "=on", "=TRUE", "=true+", "=true&urgent=yes"] {
      expect upload_with(ann, rules, small_trace, "urgent{value}").status() == 400
    }

    expect ann.get("{team}/traces").int_at("traces.size") == 0
  })
}

test "an urgent dump is shown with its clock and scope, and has the same findings and times"
    with scenarios {
  with_server(() => {
    ann = sign_up("ann")
    rules = add_rules(ann, found_team(ann), tx_resets)
    ordinary = report_for(ann, add_dump(ann, rules, sample_dump))
    urgent = report_for(ann, add_dump(ann, rules, sample_dump, "clock=clk&scope=tb&urgent=true"))
    expect ["clock", "scope", "urgent"].map(field => urgent.json_at(field))
      == [`"clk"`, `"tb"`, "true"]
    expect urgent.json_at("rules") == ordinary.json_at("rules")
    expect urgent.text_at("rules.0.time") == "25 ns"
  })
}

test "a trace can be deleted while it's being checked" with scenarios {
  with_server(() => {
    ann = sign_up("ann")
    team = found_team(ann)
    rules = add_rules(ann, team)
    expect simulate(only: [], () => ann.delete(add_trace(ann, rules)).status()) == 204
    expect report_for(ann, add_trace(ann, rules)).text_at("verdict") == "clean"
    expect ann.get("{team}/traces").int_at("traces.size") == 1
  })
}

test "whatever fails, an accepted trace gets its report, and a retry doesn't save it twice"
    with scenarios {
  set_time_limit(5m)
  with_server(() => {
    ann = sign_up("ann")
    team = found_team(ann)
    rules = add_rules(ann, team)
    senders = List.filled_by(2, i => ann.with_header("idempotency-key", "key-{i}"))
    replies = simulate(() => {
      sent = tasks.map(senders, sender => upload(sender, rules, bad_trace))
      wait(1s)  // The traces are checked in this time.
      sent
    })

    for at, reply in replies {
      id = upload(senders[at], rules, bad_trace).text_at("id")
      if reply.end is :status(202) { expect id == reply.text_at("id") }
      report = report_for(ann, "{team}/traces/{id}")
      expect report.int_at("rules.5.first_violation") == 11 and not report.contains("problem")
    }

    expect ann.get("{team}/traces").int_at("traces.size") == 2
  })
}

fn count_waiting(client: TestClient, team: Str) -> Int {
  client.get("{team}/traces?limit=200").body.count(`"waiting"`)
}

test "one team's flood doesn't stall another team's trace" with scenarios {
  set_time_limit(120s)
  with_server(() => {
    (ann, bo) = (sign_up("ann"), sign_up("bo"))
    flooded = found_team(ann)
    (ann_rules, bo_rules) = (add_rules(ann, flooded), add_rules(bo, found_team(bo)))

    // A slow disk makes each check take a while, so that a backlog builds up.
    set_disk_fault(:slow(20ms))
    expect tasks.map_index(100, _ => upload(ann, ann_rules).status()).all(status => status == 202)
    backlog = count_waiting(ann, flooded)
    urgent = add_trace(bo, bo_rules)
    while not is_checked(bo, urgent) { wait(20ms) }
    expect backlog > 50 and count_waiting(ann, flooded) > backlog - 20
    expect becomes_true(5m, () => count_waiting(ann, flooded) == 0)
  })
}

fn main_with_slow_reads() -> u8 {
  with Disk = SlowReads {} { main() }
}

// Founds a team, and has it upload more long traces than there are workers. Returns its path.
fn flood(owner: TestClient) -> Text {
  team = found_team(owner)
  rules = add_rules(owner, team)
  long_trace = clean_trace + "\n".repeat(small_file_bytes)
  for _ in 0..20 { expect upload(owner, rules, long_trace).status() == 202 }
  team
}

test "a flood of long checks takes two workers, so another team's trace doesn't wait"
    with scenarios {
  scenarios.run(main_with_slow_reads, () => {
    (ann, bo) = (sign_up("ann"), sign_up("bo"))
    bo_rules = add_rules(bo, found_team(bo))
    flooded = List.filled_by(each(1, 3), _ => flood(ann))
    if each(false, true) {  // A restart finds the whole backlog at once.
      kill()
      start([])
    }

    wait(1s)
    urgent = add_trace(bo, bo_rules)
    expect becomes_true(1s, () => is_checked(bo, urgent))
    expect flooded.all(team => count_waiting(ann, team) == 20)
    wait(long_check)
    expect flooded.all(team => count_waiting(ann, team) == 18)
  })
}

test "when floods do fill the workers, another team waits for one check, and not the backlog"
    with scenarios {
  scenarios.run(main_with_slow_reads, () => {
    (ann, bo) = (sign_up("ann"), sign_up("bo"))
    bo_rules = add_rules(bo, found_team(bo))
    for _ in 0..8 { _ = flood(ann) }
    urgent = add_trace(bo, bo_rules)
    expect consistently(1s, () => not is_checked(bo, urgent))
    expect becomes_true(long_check, () => is_checked(bo, urgent))
  })
}

test "whenever long traces are deleted, their team's next one waits for one read at most"
    with scenarios {
  scenarios.run(main_with_slow_reads, () => {
    ann = sign_up("ann")
    team = found_team(ann)
    rules = add_rules(ann, team)

    // Two of these are being read, a piece at a time, and the third hasn't begun.
    long_trace = clean_trace + "\n".repeat(1 << 20)
    mistakes = List.filled_by(3, _ => add_trace(ann, rules, long_trace))
    wait(each(0s, 1s, long_check, 2 * long_check + 1s))
    expect count_waiting(ann, team) == 3
    for trace in mistakes { expect ann.delete(trace).status() == 204 }

    urgent = add_trace(ann, rules)
    expect becomes_true(long_check + 1s, () => is_checked(ann, urgent))
    expect ann.get("{team}/traces").int_at("traces.size") == 1
  })
}

// Its check takes `long_check` under `main_with_slow_reads`.
const long_rst_trace = small_trace + "\n".repeat(small_file_bytes)

// Returns the new trace's path.
fn add_named(
  client: TestClient,
  rules: Str,
  name: Str,
  file: Str,
  is_urgent: Bool = false,
) -> Text {
  accepted = upload_with(client, rules, file, "name={name}&urgent={is_urgent}")
  "{rules.cut_text("/rule-sets/").0}/traces/{accepted.text_at("id")}"
}

// Uploads ten long traces, named 0 to 9, of which the first two are then being checked. They begin
// 2 s apart, so that the two workers never finish together.
fn add_backlog(client: TestClient, rules: Str) {
  for i in 0..10 {
    _ = add_named(client, rules, "{i}", long_rst_trace)
    if i < 2 { wait(2s) }
  }
}

// The names of the team's traces that have their verdicts, oldest first.
fn checked_names(client: TestClient, team: Str) -> List<Text> {
  traces = json.parse(client.get("{team}/traces").body)
  var names = List<Text>()
  for trace in traces.at("traces").items() {
    if trace.at("verdict").text() != "waiting" { names.insert(0, trace.at("name").text()) }
  }

  names
}

// Waits for all of the team's verdicts, and returns their names in the order that they came. Those
// that came within a second of each other may be oldest first.
fn order_of_verdicts(client: TestClient, team: Str) -> Text {
  var order = List<Text>()
  for _ in 0..300 {
    is_done = count_waiting(client, team) == 0
    for name in checked_names(client, team) { order.push_unique(name) }
    if is_done { return order.join(" ") }
    wait(1s)
  }

  panic("only {order} were checked")
}

test "a script's urgent trace skips its team's backlog, and an ordinary one goes last"
    with scenarios {
  scenarios.run(main_with_slow_reads, () => {
    ann = sign_up("ann")
    team = found_team(ann)
    (rules, script) = (add_rules(ann, team, rst_resets), script_with("ann", make_key(ann, team)))
    add_backlog(ann, rules)
    _ = add_named(script, rules, "ordinary", small_trace)
    _ = add_named(script, rules, "urgent", small_trace, is_urgent: true)
    expect order_of_verdicts(ann, team) == "0 urgent 1 2 3 4 5 6 7 8 ordinary 9"
  })
}

test "urgent traces begin in the order that they came, and stop no check" with scenarios {
  scenarios.run(main_with_slow_reads, () => {
    ann = sign_up("ann")
    team = found_team(ann)
    rules = add_rules(ann, team, rst_resets)
    add_backlog(ann, rules)
    urgent = ["A", "B", "C"].map(name => add_named(ann, rules, name, long_rst_trace, true))
    is_deleted = each(false, true)
    if is_deleted { expect ann.delete(urgent[1]).status() == 204 }

    // If either had started again, it would take until 4 s after this.
    wait(long_check - 1s)
    expect checked_names(ann, team) == ["0", "1"]
    expect order_of_verdicts(ann, team)
      == if is_deleted { "0 1 A C 2 3 4 5 6 7 8 9" } else { "0 1 A B C 2 3 4 5 6 7 8 9" }
  })
}

test "an urgent trace still goes first after a restart" with scenarios {
  scenarios.run(main_with_slow_reads, () => {
    ann = sign_up("ann")
    team = found_team(ann)
    rules = add_rules(ann, team, rst_resets)
    add_backlog(ann, rules)
    urgent = add_named(ann, rules, "urgent", small_trace, is_urgent: true)
    match each(0..3) {
      0 => kill()
      1 => power_loss()
      else => send_sigterm()
    }

    start([])
    expect ann.get(urgent).json_at("urgent") == "true"
    expect order_of_verdicts(ann, team) == "urgent 0 1 2 3 4 5 6 7 8 9"
  })
}

test "an urgent trace that's waiting for another try holds up no other" with scenarios {
  scenarios.run(main_with_slow_reads, () => {
    ann = sign_up("ann")
    team = found_team(ann)
    rules = add_rules(ann, team, rst_resets)
    urgent = add_named(ann, rules, "urgent", long_rst_trace, is_urgent: true)
    kill()
    path = only_upload()
    stored = read_file_bytes(path) else panic("the trace isn't at {path}")
    write_file(path, stored.replace("1,0", "1,1"))
    start([])
    expect becomes_true(long_check + 1s, () => problem_of(ann, urgent) == failed_check)

    ordinary = add_named(ann, rules, "ordinary", small_trace)
    expect becomes_true(1s, () => is_checked(ann, ordinary))
    expect problem_of(ann, urgent) == failed_check and not is_checked(ann, urgent)
    write_file(path, stored)
    expect report_for(ann, urgent).int_at("rules.0.first_violation") == 1
  })
}

test "when members upload at the same time, all of their urgent traces go first" with scenarios {
  scenarios.run(main_with_slow_reads, () => {
    (ann, bo) = (sign_up("ann"), sign_up("bo"))
    team = found_team(ann)
    _ = add_member(ann, team, bo)
    rules = add_rules(ann, team, rst_resets)
    for name in ["0", "1"] {
      _ = add_named(ann, rules, name, long_rst_trace)
      wait(2s)
    }

    uploads = [(ann, "ordinary"), (bo, "urgent"), (bo, "ordinary"), (ann, "urgent")]
    traces = simulate(only: [], () => {
      tasks.map(
        uploads,
        ((client, name)) => add_named(client, rules, name, long_rst_trace, name == "urgent"),
      )
    })

    wait(2 * long_check)
    expect traces.map(trace => is_checked(ann, trace)) == [false, true, false, true]
    wait(long_check)
    expect count_waiting(ann, team) == 0
  })
}

test "whatever fails as turns take each other's traces, every trace gets its report"
    with scenarios {
  set_time_limit(5m)
  scenarios.run(main_with_slow_reads, () => {
    ann = sign_up("ann")
    team = found_team(ann)
    rules = add_rules(ann, team, rst_resets)
    ahead = ["0", "1"].map(name => add_named(ann, rules, name, long_rst_trace))
    behind = [false, true].map(is_urgent => add_named(ann, rules, "run", small_trace, is_urgent))
    wait(long_check - 1s)
    simulate(() => wait(2s))  // All four are checked in this time.
    for trace in ahead + behind {
      report = report_for(ann, trace)
      expect report.int_at("rules.0.first_violation") == 1 and not report.contains("problem")
    }
  })
}

fn make_key(person: TestClient, team: Str) -> Reply {
  person.post("{team}/keys", "label={person.name}&password={person.name}+password", :form)
}

fn script_with(name: Str, key: Reply) -> TestClient {
  as_user("{name}-script").with_header("authorization", "Bearer {key.text_at("key")}")
}

test "a script uploads traces and reads reports with its team's key, and can do no more"
    with scenarios {
  with_server(() => {
    ann = sign_up("ann")
    (team, other_team) = (found_team(ann), found_team(ann))
    rules = add_rules(ann, team)
    expect ann.post("{team}/keys", "label=nightly", :form).status() == 403
    script = script_with("ann", make_key(ann, team))
    expect script.get("{team}/rule-sets").int_at("rule_sets.size") == 1
    trace = add_trace(script, rules, bad_trace)
    expect sheet_for(script, trace).body.lines().size == 4

    expect upload(script, add_rules(ann, other_team)).status() == 404
    expect script.delete(trace).status() == 401
    expect save_rules(script, team).status() == 401
    expect script.post("{team}/invitations", "").status() == 401
  })
}

test "a key ends when it's revoked, or when its maker leaves the team" with scenarios {
  with_server(() => {
    (ann, bo) = (sign_up("ann"), sign_up("bo"))
    team = found_team(ann)
    (bo_seat, rules) = (add_member(ann, team, bo), add_rules(ann, team))
    (ann_key, bo_key) = (make_key(ann, team), make_key(bo, team))
    expect upload(script_with("bo", bo_key), rules).status() == 202

    expect ann.delete(each(bo_seat, "{team}/keys/{bo_key.text_at("id")}")).status() == 204
    expect upload(script_with("bo", bo_key), rules).status() == 401
    expect upload(script_with("ann", ann_key), rules).status() == 202
    expect ann.get("{team}/keys").int_at("keys.size") == 1
  })
}

test "the upload page and its script are served to anyone" with scenarios {
  with_server(() => {
    expect anonymous().get("/").body.contains(`src="/page.js"`)
    expect anonymous().get("/page.js").header("content-type").starts_with("text/javascript")
  })
}

// The tests below find each route by themselves. A customer is a team.
fn set_up_customer(name: Str) -> Customer {
  (owner, member, spare) = (sign_up(name), sign_up("{name}-member"), sign_up("{name}-spare"))
  team = found_team(owner)
  _ = add_member(owner, team, member)
  spare_seat = add_member(owner, team, spare)
  _ = owner.put(spare_seat, as_owner)

  // A leak is recognized by the customer's name, so that's the name of a signal that breaks a rule.
  rules = add_rules(owner, team, soc_resets.replace("tx", name))
  _ = report_for(owner, add_trace(owner, rules, bad_trace.replace("tx", name)))
  dump = sample_dump.replace("tb", name).replace("tx", name).replace("b0 #", "b1 #")
  dump_rules = add_rules(owner, team, dump_resets.replace("tx", name))
  dump_query = "name={name}.vcd&clock=clk&scope={name}&urgent=true"
  _ = report_for(owner, add_dump(owner, dump_rules, dump, dump_query))
  (key, spare_key) = (make_key(owner, team), make_key(owner, team))
  revoke_spare_key = owner.new_request("DELETE", "{team}/keys/{spare_key.text_at("id")}", "")
  Customer {
    people: [owner, member, script_with(name, key)],
    leavers: [
      (spare, owner.new_request("DELETE", spare_seat, "")),
      (script_with("{name}-spare", spare_key), revoke_spare_key),
    ],
  }
}

test "each route keeps teams apart" with scenarios {
  set_time_limit(5m)

  access_test.run(with_server, set_up_customer, [
    :shared_input("POST /memberships", "code"),  // An invitation works for whoever is given it.
    :shared_reply("GET /"),                      // The page is the same for everyone.
    :shared_reply("GET /page.js"),
  ])
}

test "an outsider can't tell that a team has saved a rule set and checked a trace" with scenarios {
  set_time_limit(5m)
  two_worlds.run(with_server, worlds => {
    (ann, bo) = (sign_up("ann"), sign_up("bo"))
    (team, bo_team) = (found_team(ann), found_team(bo))
    bo_rules = add_rules(bo, bo_team)
    expect bo.delete("{bo_team}/keys/{make_key(bo, bo_team).text_at("id")}").status() == 204

    // A server's first upload is a few milliseconds slower, so that's done in both worlds.
    _ = report_for(bo, add_trace(bo, bo_rules))
    _ = worlds.secretly(ann, [bo], () => {
      report_for(ann, add_trace(ann, add_rules(ann, team), bad_trace))
    })

    _ = report_for(bo, add_trace(bo, bo_rules, bad_trace))  // Bo has the very same file.
  })
}

test "no sequence of requests breaks a rule" (seed: request_search.Seed) with scenarios {
  set_time_limit(5m)
  request_search.run(with_server, seed, set_up_customer)
}
