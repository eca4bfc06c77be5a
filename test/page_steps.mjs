// What a member does on the upload page. page.sh runs this.
import assert from "node:assert/strict"
import { readdirSync, renameSync, statSync } from "node:fs"
import { setTimeout as sleep } from "node:timers/promises"
import { Tab } from "./fake_browser.mjs"
import {
  call, foundEmptyTeam, holdReply, kill, localTime, logIn, origin, saveRuleSet, settle, signUp,
  start, submitLogin, traceNames, tracesOf, upload, verdicts,
} from "./page_client.mjs"

const resets = [
  { signal: "por_n", active: "low", min_hold: 2 },
  { signal: "core_rst", active: "high", min_hold: 3, after: ["por_n"], quiet: [{ signal: "<b>tx" }] },
]

const header = "cycle,por_n,core_rst,<b>tx\n"
const cleanTrace = `${header}0,0,1,0\n1,0,1,0\n2,1,1,0\n3,1,0,1\n`
const badTrace = `${header}0,0,1,1\n1,0,1,0\n2,1,0,0\n`

// The team has one rule set.
async function foundTeam(token, name) {
  const team = `/teams/${(await call(token, "POST", "/teams", { name })).id}`
  const { id } = await call(token, "POST", `${team}/rule-sets`, { name: "soc", resets })
  return { token, team, rules: `${team}/rule-sets/${id}` }
}

const newMember = async name => foundTeam(await signUp(name), "red")

async function aMemberUploadsTracesAndReadsTheirReports() {
  const { token, team } = await newMember("ann")
  const tab = await logIn("ann")
  const oddName = "run #2 & <i>é+.csv"
  await upload(tab, "good.csv", cleanTrace)
  await upload(tab, "empty.csv", "")
  await upload(tab, oddName, badTrace)
  assert.equal(tab.text("message"), `Uploaded ${oddName}.`)
  await settle(tab)
  assert.deepEqual(verdicts(tab), [`${oddName}: violated`, "empty.csv: unreadable", "good.csv: clean"])

  await tab.click("Report", tab.rows("traces")[0])
  assert.equal(tab.text("report-title"), `${oddName}: violated`)
  assert.equal(tab.text("report-note"), "Cycles 0 to 2")
  assert.deepEqual(tab.cells("rules"), [
    ["por_n is held for at least 2 cycles", "none"],
    ["por_n is deasserted when the trace ends", "none"],
    ["core_rst is held for at least 3 cycles", "2"],
    ["core_rst is deasserted when the trace ends", "none"],
    ["core_rst deasserts after por_n", "2"],
    ["<b>tx is low while core_rst is asserted", "0"],
  ])

  await tab.click("Download violations")
  const [{ name, file }] = tab.downloads
  assert.equal(name, `violations-${oddName}`)
  assert.deepEqual((await file.text()).trim().split(/\r?\n/), [
    "first_violation,kind,reset,other_signal,rule",
    '"0","quiet","core_rst","<b>tx","<b>tx is low while core_rst is asserted"',
    "2,hold,core_rst,,core_rst is held for at least 3 cycles",
    "2,order,core_rst,por_n,core_rst deasserts after por_n",
  ])

  await tab.click("Report", tab.rows("traces")[1])
  assert.equal(tab.text("report-note"), "the trace has no cycles")
  assert.deepEqual(tab.cells("rules"), [])
  assert.equal(tab.buttons("Download violations").length, 0)

  const { traces } = await call(token, "GET", `${team}/traces`)
  assert.deepEqual(traces.map(trace => trace.bytes), [badTrace.length, 0, cleanTrace.length])
}

const noisyDump = `$timescale 1 ns $end
$scope module tb $end
$var wire 1 ! clk $end
$var reg 1 " rst $end
$var wire 4 # tx [3:0] $end
$upscope $end
$enddefinitions $end
#0 $dumpvars 0! 1" b0 # $end
#5 1!
#10 0!
#12 b101 #
#15 1! 0" b101 #
#20 0!
#25 1!
`

async function aMemberUploadsADumpAndThenACsvTrace() {
  const { token, team } = await newMember("lee")
  const line = { signal: "rst", active: "high", min_hold: 2, quiet: [{ signal: "tx" }] }
  await call(token, "POST", `${team}/rule-sets`, { name: "uart", resets: [line] })
  const tab = await logIn("lee")
  await tab.choose("Rule set", "uart")
  assert(tab.field("Trace").accept.split(",").includes(".vcd"))
  await upload(tab, "run.vcd", noisyDump)
  assert.equal(tab.text("message"), "run.vcd needs the name of its clock.")

  tab.field("Clock").value = "c&k+[0]"
  await upload(tab, "UNSCOPED.VCD", noisyDump)
  tab.field("Clock").value = "clk"
  tab.field("Scope").value = "tb "
  await upload(tab, "run.vcd", noisyDump)
  await upload(tab, "run.csv", "cycle,rst,tx\n0,1,0\n1,1,1\n2,0,0\n")
  await settle(tab)
  assert.deepEqual(verdicts(tab), ["run.csv: violated", "run.vcd: violated", "UNSCOPED.VCD: unreadable"])

  await tab.click("Report", tab.rows("traces")[1])
  assert.deepEqual([tab.text("report-sampling"), tab.text("time-heading")], ["Clock clk, scope tb", "Time"])
  assert.deepEqual(tab.cells("rules"), [
    ["rst is held for at least 2 cycles", "none", ""],
    ["rst is deasserted when the trace ends", "none", ""],
    ["tx is low while rst is asserted", "1", "15 ns"],
  ])

  await tab.click("Download violations")
  assert.equal(tab.downloads[0].name, "violations-run.csv")

  await tab.click("Report", tab.rows("traces")[0])
  assert.deepEqual([tab.text("report-sampling"), tab.text("time-heading")], [undefined, undefined])
  assert.deepEqual(tab.cells("rules")[2], ["tx is low while rst is asserted", "1"])

  await tab.click("Report", tab.rows("traces")[2])
  assert.equal(tab.text("report-sampling"), "Clock c&k+[0], scope none")
  assert.equal(tab.text("report-note"), "the dump has no signal named c&k+[0]")
}

async function theUrgentBoxHoldsForOneAcceptedUpload() {
  const { token, team } = await newMember("max")
  const tab = await logIn("max")
  const box = tab.field("Urgent")
  assert(!box.checked)
  box.checked = true

  // An upload that's refused or lost leaves it ticked, for the next attempt.
  await upload(tab, "n".repeat(201), cleanTrace)
  tab.isOffline = true
  await upload(tab, "lost.csv", cleanTrace)
  tab.isOffline = false
  assert(box.checked)

  await upload(tab, "debug.csv", cleanTrace)
  assert(!box.checked)
  await upload(tab, "next.csv", cleanTrace)
  box.checked = true
  tab.field("Clock").value = "clk"
  await upload(tab, "debug.vcd", noisyDump)
  assert(!box.checked)

  await settle(tab)
  assert.deepEqual(tab.cells("traces").map(([name, , , priority]) => [name, priority]),
    [["debug.vcd", "Urgent"], ["next.csv", ""], ["debug.csv", "Urgent"]])
  const { traces } = await call(token, "GET", `${team}/traces`)
  assert.deepEqual(traces.map(trace => trace.urgent), [true, undefined, true])
}

async function aTraceGoesToTheChosenTeamAndRuleSet() {
  const { token } = await newMember("bo")
  const blue = `/teams/${(await call(token, "POST", "/teams", { name: "blue" })).id}`

  // There's more than a page of these, and only the oldest fails the trace.
  for (let i = 0; i < 201; i++) {
    const line = { ...resets[0], min_hold: i === 0 ? 3 : 2 }
    await call(token, "POST", `${blue}/rule-sets`, { name: `set ${i}`, resets: [line] })
  }

  const tab = await logIn("bo")
  await upload(tab, "red.csv", cleanTrace)
  await settle(tab)
  await tab.click("Report")
  await tab.choose("Team", "blue")
  assert.equal(tab.text("report-title"), undefined)
  assert.equal(tab.options("Rule set").length, 201)
  await tab.choose("Rule set", "set 0")
  await upload(tab, "blue.csv", cleanTrace)
  await settle(tab)
  assert.deepEqual(verdicts(tab), ["blue.csv: violated"])
  await tab.choose("Team", "red")
  assert.deepEqual(verdicts(tab), ["red.csv: clean"])
}

const heldForTwo = "cycle,rst\n0,1\n1,1\n2,0\n"
const heldForOne = "cycle,rst\n0,1\n1,0\n"

// Logs a new member in, whose team has one rule set, soc, with just the line rst.
async function logInWithSoc(name, minHold = 2) {
  const member = await foundEmptyTeam(await signUp(name), "red")
  const soc = await saveRuleSet(member, "soc", minHold)
  return { member, soc, tab: await logIn(name) }
}

async function openReport(tab, row) {
  await settle(tab)
  await tab.click("Report", tab.rows("traces")[row])
}

async function aNewerRuleSetOfTheChosenNameHoldsTheUploadOnce() {
  const { member, soc: loose, tab } = await logInWithSoc("nan", 1)
  await sleep(1_000)  // The page gives times to the second.
  const strict = await saveRuleSet(member, "soc", 2)
  await upload(tab, "run.csv", heldForOne)
  assert.deepEqual(await tracesOf(member), [])
  assert.match(tab.text("message"), /^run\.csv wasn't sent: there's a newer rule set named soc\./)
  const [newer, older] = tab.options("Rule set")
  assert.equal(newer, `soc (newest, saved ${localTime(strict.saved_at)})`)
  assert.equal(older, `soc (1 behind, saved ${localTime(loose.saved_at)})`)

  await tab.click("Upload")
  await openReport(tab, 0)
  assert.equal(tab.text("report-title"), "run.csv: clean")
  assert.equal(tab.text("report-rule-set"), `Rule set soc, saved ${localTime(loose.saved_at)}`)

  await tab.choose("Rule set", newer)
  await tab.click("Upload")
  await openReport(tab, 0)
  assert.equal(tab.text("report-title"), "run.csv: violated")
  assert.equal(tab.text("report-rule-set"), `Rule set soc, saved ${localTime(strict.saved_at)}`)
}

async function aNewRuleSetOfAnotherNameIsJustOffered() {
  const { member, soc, tab } = await logInWithSoc("oz")
  await saveRuleSet(member, "uart")
  await upload(tab, "run.csv", heldForOne)
  assert.deepEqual((await tracesOf(member)).map(trace => trace.rule_set), [soc.id])
  assert.deepEqual(tab.options("Rule set"), ["uart", "soc"])
  assert.equal(tab.field("Rule set").value, soc.id)
}

async function aTeamsFirstRuleSetIsFoundByPressingUpload() {
  const member = await foundEmptyTeam(await signUp("pat"), "red")
  const tab = await logIn("pat")
  await saveRuleSet(member, "soc")
  await upload(tab, "run.csv", heldForOne)
  assert.equal(tab.text("message"), "run.csv wasn't sent: choose a rule set.")
  await tab.click("Upload")
  assert.equal(tab.text("message"), "Uploaded run.csv.")
}

async function aNewerRuleSetThatArrivesUnaskedStillHoldsTheUpload() {
  const { member, tab } = await logInWithSoc("ray", 1)
  await saveRuleSet(member, "soc", 2)
  tab.isOffline = true
  await upload(tab, "run.csv", heldForOne)
  tab.isOffline = false
  await settle(tab)
  assert.equal(tab.options("Rule set").length, 2)
  await tab.click("Upload")
  assert.match(tab.text("message"), /there's a newer rule set named soc/)
  assert.deepEqual(await tracesOf(member), [])
}

async function aReportNamesARuleSetThatTheMenuLacks() {
  const { member, tab } = await logInWithSoc("quin")

  // The page refreshes once more, since this trace looks slow.
  tab.editReply = text => text.replace('"violated"', '"waiting"')
  await upload(tab, "run.csv", heldForOne)
  tab.editReply = null
  const uart = await saveRuleSet(member, "uart")
  await addTraces({ ...member, rules: `${member.team}/rule-sets/${uart.id}` }, "nightly", 1)
  await openReport(tab, 0)
  assert.deepEqual(tab.options("Rule set"), ["soc"])
  assert.equal(tab.text("report-rule-set"), `Rule set uart, saved ${localTime(uart.saved_at)}`)
}

async function aLateReplyNeverShowsAnotherTracesReport() {
  const { member, tab } = await logInWithSoc("sam")
  await upload(tab, "run.csv", heldForTwo)
  await sleep(1_000)  // The page gives times to the second.
  await upload(tab, "run.csv", heldForOne)
  const [bad] = await tracesOf(member)
  const [openBad, openClean] = [0, 1].map(row => () => openReport(tab, row))
  const holdCleanReport = () => holdReply(tab, /^GET .*\/traces\/\w+$/, openClean)

  let letThrough = await holdCleanReport()
  await openBad()
  await letThrough()
  assert.equal(tab.text("report-title"), "run.csv: violated")
  assert.equal(tab.text("report-uploaded"), `Uploaded ${localTime(bad.uploaded_at)}`)
  await tab.click("Download violations")
  assert.match(await tab.downloads.pop().file.text(), /^1,hold,rst,/m)

  // The sheet is late, and not the report.
  await openClean()
  letThrough = await holdReply(tab, /violations/, () => tab.click("Download violations"))
  await openBad()
  await letThrough()
  assert.deepEqual(tab.downloads, [])

  // The second request is lost.
  letThrough = await holdCleanReport()
  tab.isOffline = true
  await openBad()
  await letThrough()
  assert.equal(tab.text("report"), undefined)
  assert.match(tab.text("message"), /The report on run\.csv couldn't be loaded: Failed to fetch/)
}

async function aLateListTakesNoTraceOffThePage() {
  await saveRuleSet(await foundEmptyTeam(await signUp("tom"), "red"), "soc")
  const tab = await Tab.open(origin)
  const letThrough = await holdReply(tab, /^GET .*\/traces\?/, () => submitLogin(tab, "tom"))
  await upload(tab, "run.csv", heldForOne)
  await settle(tab)
  await letThrough()
  await settle(tab)
  assert.deepEqual(verdicts(tab), ["run.csv: violated"])
}

async function aLateLoginLeavesALaterOneAlone() {
  await newMember("una")
  await addTraces(await newMember("val"), "val", 1)
  const tab = await Tab.open(origin)
  const letThrough = await holdReply(tab, /login/, () => submitLogin(tab, "una"))
  await submitLogin(tab, "val")
  await letThrough()
  await settle(tab)
  assert.deepEqual([traceNames(tab), tab.text("message")], [["val-0.csv"], ""])
}

async function aFailedUploadsMessageOutlastsEveryRefresh() {
  const { member, tab } = await logInWithSoc("wyn")
  tab.editReply = text => text.replace('"clean"', '"waiting"')
  await upload(tab, "long.csv", heldForTwo)
  tab.editReply = null

  tab.isOffline = true
  await upload(tab, "run.csv", heldForOne)
  await tab.runTimers()
  const [failure, refreshFailure] = tab.text("message").split("\n")
  tab.isOffline = false
  await settle(tab)
  assert.deepEqual(verdicts(tab), ["long.csv: clean"])
  assert.match(tab.text("message"), /^run\.csv may not have been saved/)
  assert.deepEqual([tab.text("message"), refreshFailure], [failure, "Failed to fetch"])

  await tab.click("Upload")
  assert.equal(tab.text("message"), "Uploaded run.csv.")
  assert.deepEqual((await tracesOf(member)).map(trace => trace.name), ["run.csv", "long.csv"])
}

// The server accepts the next upload, and the page never hears so.
function loseNextUploadsReply(tab) {
  const usual = tab.network
  tab.network = async (request, send) => {
    if (request.method !== "POST") return send()
    tab.network = usual
    await send()
    throw new TypeError("Failed to fetch")
  }
}

async function anUploadWhoseReplyIsLostIsListedAndSavedOnce() {
  const { member, tab } = await logInWithSoc("xi")
  loseNextUploadsReply(tab)
  await upload(tab, "run.csv", heldForOne)
  await settle(tab)
  assert.deepEqual(verdicts(tab), ["run.csv: violated"])
  assert.match(tab.text("message"), /^run\.csv may not have been saved/)

  for (const copies of [1, 2]) {
    await tab.click("Upload")
    assert.equal(tab.text("message"), "Uploaded run.csv.")
    assert.equal((await tracesOf(member)).length, copies)
  }
}

async function aFileThatIsPickedAfterALostReplyIsANewTrace() {
  const { tab } = await logInWithSoc("yan")
  loseNextUploadsReply(tab)
  await upload(tab, "run.csv", heldForOne)
  await upload(tab, "run.csv", heldForTwo)
  await settle(tab)
  assert.deepEqual(verdicts(tab), ["run.csv: clean", "run.csv: violated"])
}

async function choosingARuleSetAfterALostReplyBeginsANewTrace() {
  const { member, soc, tab } = await logInWithSoc("zed")
  loseNextUploadsReply(tab)
  await upload(tab, "run.csv", heldForOne)

  // The menu gains a newer soc unasked. The member looks at that, and goes back to the old one.
  await saveRuleSet(member, "soc", 3)
  tab.isOffline = true
  await tab.click("Upload")
  tab.isOffline = false
  await settle(tab)
  for (const label of tab.options("Rule set")) await tab.choose("Rule set", label)
  await tab.click("Upload")
  assert.deepEqual((await tracesOf(member)).map(trace => trace.rule_set), [soc.id, soc.id])
}

async function aRefusedUploadIsShownAndCanBeTriedAgain() {
  const { token, rules } = await newMember("cy")
  const tab = await logIn("cy")
  tab.beforeRequest = method => method === "POST" && call(token, "DELETE", rules)
  await upload(tab, "run.csv", cleanTrace)
  assert.equal(tab.text("message"), "The upload of run.csv failed: it wasn't found")
  assert.deepEqual(verdicts(tab), [])
  await tab.click("Upload")
  assert.equal(tab.text("message"), "run.csv wasn't sent: the rule set soc has been deleted.")
}

async function aWaitingTraceIsFollowedThroughAnOutage() {
  await newMember("di")
  const tab = await logIn("di")

  // The check may be over before the page first asks, so this makes it look slow.
  tab.editReply = text => text.replace('"clean"', '"waiting"')
  await upload(tab, "long.csv", cleanTrace)
  tab.editReply = null
  assert.deepEqual(verdicts(tab), ["long.csv: waiting"])
  assert(tab.buttons("Report")[0].disabled)

  tab.isOffline = true
  await tab.runTimers()
  assert.equal(tab.text("message"), "Failed to fetch")
  tab.isOffline = false
  await settle(tab)
  assert.deepEqual(verdicts(tab), ["long.csv: clean"])
  assert.equal(tab.text("message"), "")
}

async function aFailedCheckIsShownUntilTheTraceIsChecked() {
  const { token, team, rules } = await newMember("kit")
  const tab = await logIn("kit")

  // This takes long enough to check that the server can be killed first.
  const file = cleanTrace + "\n".repeat(200 << 20)
  const headers = { authorization: `Bearer ${token}` }
  const sent = await fetch(`${origin}${rules}/traces?name=lost.csv`, { method: "POST", headers, body: file })
  const { id } = await sent.json()
  await kill()
  const folder = `${process.env.DATA ?? "data"}/blobs`
  const stored = readdirSync(folder).map(name => `${folder}/${name}`)
    .find(path => statSync(path).size >= file.length)
  renameSync(stored, "lost")
  await start()

  let problem
  for (let tries = 0; !problem; tries++) {
    assert(tries < 2_000, "the trace never had a problem")
    await sleep(20)
    problem = (await call(token, "GET", `${team}/traces/${id}`)).problem
  }

  await upload(tab, "anew.csv", cleanTrace)
  assert.equal(verdicts(tab)[1], `lost.csv: waiting: ${problem}`)
  renameSync("lost", stored)
  await settle(tab)
  assert.deepEqual(verdicts(tab), ["anew.csv: clean", "lost.csv: clean"])
}

// Uploads traces as a script does, and returns their names, newest first.
async function addTraces({ token, rules }, prefix, count) {
  const names = Array.from({ length: count }, (_, i) => `${prefix}-${i}.csv`)
  for (const name of names) await call(token, "POST", `${rules}/traces?name=${name}`)
  return names.reverse()
}

async function aReportCanBeReadAfterAFloodOfLaterTraces() {
  const member = await newMember("fay")
  const uploader = await logIn("fay")
  await upload(uploader, "mine.csv", cleanTrace)
  await addTraces(member, "nightly", 50)

  const tab = await logIn("fay")
  await tab.click("Older")
  await settle(tab)
  await tab.click("Report")
  assert.equal(tab.text("report-title"), "mine.csv: clean")
}

async function everyTraceIsListedOnceHoweverManyThereAre() {
  const { token } = await newMember("gus")
  for (const count of [0, 1, 50, 51, 100, 120]) {
    const member = await foundTeam(token, `team ${count}`)
    const names = await addTraces(member, "run", count)
    const tab = await logIn("gus")
    await tab.choose("Team", `team ${count}`)

    // Traces that arrive meanwhile mustn't push others onto a page that has been passed.
    const pages = [traceNames(tab)]
    let late = []
    while (tab.buttons("Older").length) {
      late = [...await addTraces(member, `late-${pages.length}`, 3), ...late]
      await tab.click("Older")
      await settle(tab)
      pages.push(traceNames(tab))
    }

    assert.deepEqual(pages.flat(), names)
    for (let at = pages.length - 2; at >= 0; at--) {
      await tab.click("Newer")
      assert.deepEqual(traceNames(tab), at ? pages[at] : [...late, ...names].slice(0, 50))
    }

    assert.equal(tab.buttons("Newer").length, 0)

    // From an older page, an upload or another team starts again at the newest.
    if (count <= 50) continue
    await tab.click("Older")
    await upload(tab, "mine.csv", cleanTrace)
    assert.equal(traceNames(tab)[0], "mine.csv")
    await tab.click("Older")
    await tab.choose("Team", "team 1")
    assert.deepEqual([traceNames(tab), tab.buttons("Newer")], [["run-0.csv"], []])
  }
}

async function oneTeamsTracesAreNeverShownUnderAnother() {
  const red = await newMember("hal")
  await addTraces(red, "red", 1)
  await foundTeam(red.token, "blue")
  const tab = await logIn("hal")
  tab.isOffline = true
  await tab.choose("Team", "blue")
  assert.deepEqual(traceNames(tab), [])
}

// Calls `disturb` before just one of the reads that `step` makes, and does so for each in turn.
async function disturbEachRead(prepare, step, disturb, check) {
  for (let target = 1; ; target++) {
    const tab = await prepare()
    let reads = 0
    tab.beforeRequest = method => method === "GET" && ++reads === target && disturb(tab)
    await step(tab)
    tab.beforeRequest = null
    if (reads < target) return assert(reads > 0)
    await check(tab)
  }
}

async function whicheverReadIsLostOrLateThePageShowsTheChosenTeam() {
  const red = await newMember("ida")
  const teams = { red, blue: await foundTeam(red.token, "blue"), green: await foundTeam(red.token, "green") }
  for (const [name, member] of Object.entries(teams)) await addTraces(member, name, 51)

  async function checkShows(tab, name, from = "") {
    await settle(tab)
    const { token, team, rules } = teams[name]
    const { traces } = await call(token, "GET", `${team}/traces?from=${encodeURIComponent(from)}`)
    assert.deepEqual(verdicts(tab), traces.map(trace => `${trace.name}: ${trace.verdict}`))
    assert.equal(`${team}/rule-sets/${tab.field("Rule set").value}`, rules)
    assert.equal(tab.text("report-title"), undefined)
    assert.notEqual(tab.text("message"), "Failed to fetch")
  }

  const lose = () => { throw new TypeError("Failed to fetch") }
  const loggedIn = async () => { const tab = await logIn("ida"); await settle(tab); return tab }
  const chooseBlue = tab => tab.choose("Team", "blue")
  const uploadOne = tab => upload(tab, "red-mine.csv", cleanTrace)
  const turnPage = tab => tab.click("Older")
  const openReport = tab => tab.click("Report", tab.rows("traces")[0])

  const { next } = await call(red.token, "GET", `${red.team}/traces`)
  await disturbEachRead(loggedIn, turnPage, lose, tab => checkShows(tab, "red", next))
  await disturbEachRead(loggedIn, uploadOne, lose, tab => checkShows(tab, "red"))
  await disturbEachRead(() => Tab.open(origin), tab => submitLogin(tab, "ida"), lose,
    tab => checkShows(tab, "red"))
  await disturbEachRead(loggedIn, chooseBlue, lose, async tab => {
    assert.deepEqual(traceNames(tab), [])
    await checkShows(tab, "blue")
  })

  // The member goes on to a third team before the reply comes.
  for (const step of [chooseBlue, uploadOne, turnPage, openReport]) {
    await disturbEachRead(loggedIn, step, tab => tab.choose("Team", "green"),
      tab => checkShows(tab, "green"))
  }
}

async function aRefreshLeavesTheKeyboardWhereItWas() {
  const member = await newMember("jo")
  await addTraces(member, "run", 2)
  const tab = await logIn("jo")
  await settle(tab)

  // The page keeps refreshing while this trace looks slow.
  tab.editReply = text => text.replace('"clean"', '"waiting"')
  await upload(tab, "long.csv", cleanTrace)
  const controls = () => tab.root.shown("button", "input", "select").filter(each => !each.disabled)
  const describe = control => control?.closest("tr")?.children[0].textContent ?? control?.id
  for (const wanted of controls().map(describe)) {
    controls().find(each => describe(each) === wanted).focus()
    await addTraces(member, `during-${wanted}`, 1)  // Each row moves down.
    assert(await tab.runTimers())
    assert(controls().includes(tab.focused), `${wanted} lost the focus`)
    assert.equal(describe(tab.focused), wanted)
  }
}

async function loggingInAndOut() {
  await signUp("ed")
  const refused = await logIn("ed", "the wrong password")
  assert.equal(refused.text("message"), "those details don't match an account")
  assert.equal(refused.buttons("Upload").length, 0)

  const tab = await logIn("ed")
  assert.equal(tab.text("message"), "You aren't in a team yet.")
  assert.equal(tab.buttons("Log in").length, 0)
  const headers = { authorization: tab.lastAuthorization }
  assert.equal((await fetch(`${origin}/teams`, { headers })).status, 200)
  await tab.click("Log out")
  assert.equal(tab.buttons("Log in").length, 1)
  assert.equal((await fetch(`${origin}/teams`, { headers })).status, 401)
}

try {
  await start()
  await aMemberUploadsTracesAndReadsTheirReports()
  await aMemberUploadsADumpAndThenACsvTrace()
  await theUrgentBoxHoldsForOneAcceptedUpload()
  await aTraceGoesToTheChosenTeamAndRuleSet()
  await aNewerRuleSetOfTheChosenNameHoldsTheUploadOnce()
  await aNewRuleSetOfAnotherNameIsJustOffered()
  await aTeamsFirstRuleSetIsFoundByPressingUpload()
  await aNewerRuleSetThatArrivesUnaskedStillHoldsTheUpload()
  await aReportNamesARuleSetThatTheMenuLacks()
  await aLateReplyNeverShowsAnotherTracesReport()
  await aLateListTakesNoTraceOffThePage()
  await aLateLoginLeavesALaterOneAlone()
  await anUploadWhoseReplyIsLostIsListedAndSavedOnce()
  await aFileThatIsPickedAfterALostReplyIsANewTrace()
  await choosingARuleSetAfterALostReplyBeginsANewTrace()
  await aFailedUploadsMessageOutlastsEveryRefresh()
  await aRefusedUploadIsShownAndCanBeTriedAgain()
  await loggingInAndOut()
  await aWaitingTraceIsFollowedThroughAnOutage()
  await everyTraceIsListedOnceHoweverManyThereAre()
  await whicheverReadIsLostOrLateThePageShowsTheChosenTeam()
  await oneTeamsTracesAreNeverShownUnderAnother()
  await aRefreshLeavesTheKeyboardWhereItWas()
  await aReportCanBeReadAfterAFloodOfLaterTraces()
  await aFailedCheckIsShownUntilTheTraceIsChecked()
} finally {
  await kill()
}
