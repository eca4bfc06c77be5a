// Has a member use the page at random, while the network delays, reorders and loses what's sent, and
// checks the page after every step. page.sh runs this. SEED=7 repeats just that walk.
import assert from "node:assert/strict"
import { setImmediate as nextTurn, setTimeout as sleep } from "node:timers/promises"
import {
  call, foundEmptyTeam, kill, localTime, logIn, saveRuleSet, signUp, start, tracesOf,
} from "./page_client.mjs"
import { PoorNetwork } from "./poor_network.mjs"

const walks = 60
const stepsPerWalk = 150

const isUpload = ({ method }) => method === "POST"
const traceIdOf = button => button.id.replace("open-", "")
const listedIds = tab => tab.buttons("Report").map(traceIdOf)

// Every trace is violated and has the same name, but its cycles are its own.
let lastCycle = 0
const newFile = () => new File([`cycle,rst\n${++lastCycle},1\n${++lastCycle},0\n`], "run.csv")

class Walk {
  log = []
  network = new PoorNetwork()
  teams = []  // each with its `ruleSets`, newest first
  slowTraces = new Set()  // the ids of those that lists say are still waiting
  presses = []  // of Upload, each with what the member could see then, and what came of it
  wanted = new Set()  // the ids that were saved for the one trace that the member now wants
  savedFor = new Map()  // for each id, the first such set that it was in
  lastAsked = null  // the server's report on the trace whose Report was pressed last
  choice = ""  // the rule set that the member last saw chosen
  timerRuns = 0
  #random

  constructor(seed) { this.#random = Math.imul(seed, 0x9e3779b1) >>> 0 }

  pick(items) {
    this.#random = (Math.imul(this.#random, 1_664_525) + 1_013_904_223) >>> 0
    return items[Math.floor(this.#random / 2 ** 32 * items.length)]
  }

  oneIn(count) { return this.pick([...Array(count).keys()]) === 0 }

  get team() { return this.teams.find(each => each.team.endsWith(this.tab.field("Team").value)) }
  get lastPress() { return this.presses.at(-1) }
  get menu() { return this.tab.field("Rule set") }
  get offered() { return this.menu.children.map(option => option.value).filter(id => id) }
  get isIdle() { return !this.network.calls.length && !this.tab.hasTimers }
  get messages() { return this.tab.text("message").split("\n").filter(line => line) }
  get isUploading() { return this.tab.buttons("Upload")[0].disabled }

  async begin(name) {
    const token = await signUp(name)
    for (const color of ["red", "blue"]) {
      const team = await foundEmptyTeam(token, color)
      team.ruleSets = [await saveRuleSet(team, "soc")]
      const path = `${team.team}/rule-sets/${team.ruleSets[0].id}/traces?name=run.csv`
      for (const file of [newFile(), newFile()]) await call(token, "POST", path, file)
      await this.awaitChecks(team)
      this.teams.push({ ...team, color })
    }

    this.tab = await logIn(name)
    this.tab.field("Trace").files = [newFile()]
    this.tab.editReply = text => this.withSlowChecks(text)
    this.tab.network = (request, send) => {
      if (!isUpload(request)) return this.network.carry(request, send)
      const press = Object.assign(this.lastPress, { sentTo: request.path })
      return this.network.carry(request, this.uploader(send)).then(async reply => {
        press.status = reply.status
        if (!reply.ok) return reply
        press.traceId = (await reply.json()).id
        this.wanted = new Set()
        return reply
      })
    }
  }

  // A trace is checked before anything else happens, so that a seed always gives the same walk. It
  // only looks slow, until the step `finishChecks`.
  uploader(send) {
    const press = this.lastPress
    return async () => {
      const reply = await send()
      await this.awaitChecks(press.team)
      if (!reply.ok) return reply
      const { id } = await reply.json()
      this.slowTraces.add(id)
      press.wanted.add(id)
      this.savedFor.set(id, this.savedFor.get(id) ?? press.wanted)
      return reply
    }
  }

  withSlowChecks(text) {
    if (!text.startsWith('{"traces"')) return text
    const list = JSON.parse(text)
    for (const trace of list.traces) if (this.slowTraces.has(trace.id)) trace.verdict = "waiting"
    return JSON.stringify(list)
  }

  async awaitChecks(team) {
    while ((await tracesOf(team)).some(trace => trace.verdict === "waiting")) await sleep(1)
  }

  // The member doesn't wait for the page, so what they begin isn't awaited.
  memberSteps = {
    chooseTeam() {
      this.tab.choose("Team", this.teams.find(each => each !== this.team).color)
      this.wanted = new Set()
      this.choice = ""
      this.lastAsked = null
      if (this.lastPress) this.lastPress.wasLeft = true
    },
    chooseRuleSet() {
      const option = this.pick(this.menu.children.filter(each => each.value !== this.menu.value))
      if (!option) return
      this.tab.choose("Rule set", option.textContent)
      this.wanted = new Set()
      this.choice = option.value
    },
    pressUpload() {
      if (this.isUploading) return
      const { team, offered, wanted } = this
      this.presses.push({ team, offered, wanted, chosen: this.menu.value, saved: [...team.ruleSets] })
      this.tab.click("Upload")
    },
    async pressReport() {
      const button = this.pick(this.tab.buttons("Report").filter(each => !each.disabled))
      if (!button) return
      const { token, team } = this.team
      this.lastAsked = await call(token, "GET", `${team}/traces/${traceIdOf(button)}`)
      this.tab.click("Report", button.closest("tr"))
    },
    pressDownload() {
      if (this.tab.buttons("Download violations").length) this.tab.click("Download violations")
    },
    changeAField() {
      const [label, ...changes] = this.pick([
        ["Trace", { files: [newFile()] }],
        ["Trace", { files: this.tab.field("Trace").files }],
        ["Urgent", { checked: !this.tab.field("Urgent").checked }],
        ["Urgent", { checked: true }, { checked: false }],
        [this.pick(["Clock", "Scope"]), { value: "tb" }, { value: "" }],
      ])

      for (const properties of changes) this.tab.change(label, properties)
      this.wanted = new Set()
    },
  }

  otherSteps = {
    // A stray request may be overtaken by a refresh or two, but it doesn't take forever.
    async runTimers() {
      if (++this.timerRuns % 3 === 0) await this.network.serveStrays()
      this.tab.runTimers()
    },
    finishChecks() { this.slowTraces.clear() },
    async saveRuleSet() {
      this.team.ruleSets.unshift(await saveRuleSet(this.team, this.pick(["soc", "soc", "uart"])))
    },
    async deleteRuleSet() {
      const { token, team, ruleSets } = this.team
      const { id } = this.pick(ruleSets)
      if ((await tracesOf(this.team)).some(trace => trace.rule_set === id)) return
      await call(token, "DELETE", `${team}/rule-sets/${id}`)
      this.team.ruleSets = ruleSets.filter(each => each.id !== id)
    },
  }

  // The network mostly works, or the member would get nowhere. Uploads get more than their share of
  // steps, and of faults.
  nextStep() {
    if (this.log.length % 40 === 39) return ["calmDown", this.calmDown]
    const call = this.pick(this.network.moving)
    if (!call || this.oneIn(2)) {
      if (this.oneIn(4)) return ["pressUpload", this.memberSteps.pressUpload]
      return this.pick(Object.entries({ ...this.memberSteps, ...this.otherSteps }))
    }

    const move = this.oneIn(isUpload(call) ? 3 : 6)
      ? this.pick(["lose", "cutOff", "timeOut"])
      : this.pick(["serve", "stall", "deliver", "deliver", "deliver"])
    return [`${move} ${call.method} ${call.path}`, () => this.network[move](call)]
  }

  async take(name, step) {
    this.log.push(name)
    await step.call(this)
    await nextTurn()
    for (const check of checks) await check(this)
  }

  // Lets everything arrive, and the stalled replies last of all.
  async calmDown() {
    for (let rounds = 0; !this.isIdle; rounds++) {
      assert(rounds < 200, "the page never stopped refreshing")
      this.slowTraces.clear()
      const { moving, calls } = this.network
      const call = this.pick(moving.length || this.tab.hasTimers ? moving : calls)
      if (call) await this.take(`deliver ${call.path}`, () => this.network.deliver(call))
      else await this.take("runTimers", this.otherSteps.runTimers)
    }
  }
}

// These hold after every step.
const checks = [
  function aTraceIsSentOnlyAgainstAChoiceThatWasMadeAmongAllOfItsName({ lastPress }) {
    if (!lastPress?.sentTo) return
    const { team, chosen, offered, saved, sentTo } = lastPress
    assert(chosen && sentTo.startsWith(`${team.team}/rule-sets/${chosen}/traces?`))
    const { name } = saved.find(each => each.id === chosen)
    const namesakes = saved.filter(each => each.name === name && team.ruleSets.includes(each))
    for (const { id } of namesakes) assert(offered.includes(id))
  },

  function onlyTheMemberChoosesARuleSet(walk) {
    const { menu, team, choice } = walk
    const isStillSaved = team.ruleSets.some(each => each.id === choice)
    if (choice) assert(menu.value === choice || (menu.value === "" && !isStillSaved))
    walk.choice = menu.value
  },

  function ruleSetsLookDifferentAndTheNewestOfEachNameIsMarked({ tab }) {
    const labels = tab.options("Rule set")
    assert.equal(new Set(labels).size, labels.length)
    for (const name of ["soc", "uart"]) {
      const alike = labels.filter(label => label.startsWith(name))
      const marked = alike.filter(label => label.includes("newest"))
      assert.deepEqual(marked, alike.length > 1 ? [alike[0]] : [])
    }
  },

  function aReportIsTheOneThatWasAskedForLast({ tab, team, lastAsked }) {
    if (!tab.text("report")) return
    assert(lastAsked)
    const ruleSet = team.ruleSets.find(each => each.id === lastAsked.rule_set)
    assert.deepEqual(["report-note", "report-uploaded", "report-rule-set"].map(id => tab.text(id)), [
      `Cycles ${lastAsked.first_cycle} to ${lastAsked.last_cycle}`,
      `Uploaded ${localTime(lastAsked.uploaded_at)}`,
      `Rule set ${ruleSet.name}, saved ${localTime(ruleSet.saved_at)}`,
    ])
  },

  async function soIsASpreadsheet({ tab, lastAsked }) {
    for (const { file } of tab.downloads.splice(0)) {
      assert((await file.text()).includes(`\n${lastAsked?.last_cycle},hold,`))
    }
  },

  function whatBecameOfAnUploadIsSaidUntilTheMemberMovesOn({ tab, lastPress, isUploading, messages }) {
    if (!lastPress) return
    const said = messages.find(line => /run\.csv/.test(line) && !/^The (report|spreadsheet)/.test(line))
    if (isUploading) return assert.equal(said, lastPress.wasLeft ? undefined : "Uploading run.csv…")

    // It's said even if the member left the team while they waited for it.
    if (!lastPress.outcome) {
      assert(said && (said === "Uploaded run.csv.") === Boolean(lastPress.traceId))
      Object.assign(lastPress, { outcome: said, wasLeft: false })
    }

    lastPress.wasListed ||= listedIds(tab).includes(lastPress.traceId)
    if (lastPress.wasLeft) assert.equal(said, undefined)
    else if (!lastPress.wasListed) assert.equal(said, lastPress.outcome)
  },

  function anUploadWithNoClearAnswerIsNotCalledAFailure({ lastPress }) {
    if (!lastPress?.outcome || !lastPress.sentTo || lastPress.status < 500) return
    assert.match(lastPress.outcome, /^run\.csv may not have been saved/)
  },

  function eachTraceThatWasWantedIsSavedOnceAndStandsForNoOther({ presses, savedFor }) {
    for (const { wanted, status } of presses) {
      assert(wanted.size <= 1 && [...wanted].every(id => savedFor.get(id) === wanted))
      assert.notEqual(status, 409)
    }
  },

  function whyThereIsNoReportIsSaid({ tab, lastAsked, network, messages }) {
    const isSaid = messages.some(line => line.startsWith("The report on run.csv couldn't be loaded"))
    if (!lastAsked || tab.text("report")) assert(!isSaid)
    else assert(isSaid || network.calls.length > 0)
  },

  function aFailedRefreshIsForgottenOnceOneWorks({ isIdle, messages }) {
    if (isIdle) assert(messages.every(line => line.includes("run.csv")))
  },

  async function thePageRestsOnlyOnceItsListsAreRight({ isIdle, tab, network, team, offered, lastPress }) {
    if (!isIdle) return
    await network.serveStrays()
    assert.deepEqual(listedIds(tab), (await tracesOf(team)).map(trace => trace.id))
    assert(tab.cells("traces").every(([, , verdict]) => verdict === "violated"))

    assert(offered.length > 0)
    if (lastPress?.team !== team) return
    for (const each of lastPress.saved) assert(offered.includes(each.id) || !team.ruleSets.includes(each))
  },
]

// These hold once the network has worked for a while.
const lastChecks = [
  async function aTraceCanBeUploadedAgainstAnyRuleSet(walk) {
    const press = async () => {
      await walk.take("pressUpload", walk.memberSteps.pressUpload)
      await walk.calmDown()
    }

    await press()
    assert.deepEqual(walk.offered, walk.team.ruleSets.map(each => each.id))
    do await walk.take("chooseRuleSet", walk.memberSteps.chooseRuleSet); while (!walk.menu.value)
    await press()
    assert.equal(walk.messages[0], "Uploaded run.csv.")
  },
]

async function run(seed) {
  const walk = new Walk(seed)
  try {
    await walk.begin(`walker-${seed}`)
    for (let taken = 0; taken < stepsPerWalk; taken++) await walk.take(...walk.nextStep())
    await walk.calmDown()
    for (const check of lastChecks) await check(walk)
  } catch (failure) {
    console.error(`SEED=${seed} fails at step ${walk.log.length}:\n  ${walk.log.slice(-12).join("\n  ")}`)
    throw failure
  }
}

try {
  await start()
  const seeds = process.env.SEED ? [Number(process.env.SEED)] : [...Array(walks).keys()]
  for (const seed of seeds) await run(seed)
} finally {
  await kill()
}
