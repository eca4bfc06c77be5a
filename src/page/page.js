// Lets a member upload a trace and read its report. What the server sends only ever goes into the
// page as text.
const element = id => document.getElementById(id)
const teamPath = () => `/teams/${element("team").value}`
const localTime = moment => new Date(moment).toLocaleString()

let token = null
let nextRefresh = null
let nextLook = null
let hasTeams = false
let unconfirmed = null  // the last upload and its key, until it's accepted or anything is changed
let uploadedId = null  // of the trace that the page has just said was uploaded

// Rule sets, newest first: those in the menu, and those that it had when the member last used it.
let offered = []
let noticed = []
let needsRuleSets = true

// Where each page of traces starts, from the newest to the one that's wanted.
let cursors = [""]
const tracesPath = () => `${teamPath()}/traces?from=${encodeURIComponent(cursors.at(-1))}`

// Each topic has a line of its own, so that its messages leave the others' alone.
const messages = { upload: "", report: "", page: "" }

function say(topic, text) {
  if (messages[topic] === text) return  // A screen reader would say it all again.
  messages[topic] = text
  element("message").textContent = Object.values(messages).filter(line => line).join("\n")
}

// A failure has a `status` only if the server said what was wrong.
async function send(method, path, body, headers = body && { "content-type": "application/json" }) {
  const authorization = token && { authorization: `Bearer ${token}` }
  const response = await fetch(path, { method, headers: { ...headers, ...authorization }, body })
  if (response.ok) return response
  throw Object.assign(new Error((await response.json()).message), { status: response.status })
}

const get = async path => (await send("GET", path)).json()

async function getAll(path, field) {
  const items = []
  for (let from = ""; from !== undefined; ) {
    const page = await get(`${path}?limit=200&from=${encodeURIComponent(from)}`)
    items.push(...page[field])
    from = page.next
  }
  return items
}

// Replies can overtake each other, so requests for the same part of the page take turns. Beginning
// a turn gives a function that says whether it's still the latest.
function turns() {
  let latest = 0
  return () => {
    const mine = ++latest
    return () => mine === latest
  }
}

const beginLoginTurn = turns()
const beginMenuTurn = turns()
const beginListTurn = turns()
const beginReportTurn = turns()

// Makes an event handler that shows its failure.
const handler = action => async event => {
  event?.preventDefault()
  try { await action() } catch (failure) { say("page", failure.message) }
}

function make(tag, properties, ...children) {
  const made = Object.assign(document.createElement(tag), properties)
  made.append(...children)
  return made
}

const row = (...cells) => make("tr", {}, ...cells.map(cell => make("td", {}, cell)))

function offer(id, choices) {
  element(id).replaceChildren(...choices.map(each => make("option", { value: each.id }, each.name)))
}

async function logIn() {
  const login = { name: element("name").value, password: element("password").value }
  const isLatest = beginLoginTurn()
  const session = await (await send("POST", "/login", JSON.stringify(login))).json()
  if (!isLatest()) return
  token = session.token
  element("login").hidden = true
  element("work").hidden = false
  say("page", "")
  await refresh()
}

async function logOut() {
  try { await send("POST", "/logout") } finally { location.reload() }
}

// Nothing of the last team's may stay, in case the new one's doesn't arrive.
async function changeTeam() {
  closeReport()
  beginNewTrace()
  say("upload", "")
  for (const id of ["newer", "older"]) element(id).hidden = true
  for (const id of ["rule-set", "traces"]) element(id).replaceChildren()
  offered = []
  needsRuleSets = true
  await turnTo([""])
}

async function turnTo(wanted) {
  cursors = wanted
  await refresh()
}

// Loads all of the page's lists. It keeps trying through an outage, and takes its message back
// afterward.
async function refresh() {
  try {
    if (!hasTeams) await showTeams()
    if (!element("team").value) return say("page", "You aren't in a team yet.")
    if (needsRuleSets) await showRuleSets()
    await showTraces()
    say("page", "")
  } catch (failure) {
    // Until its trace is listed, only "Uploaded" says that it needn't be sent again.
    if (element(`open-${uploadedId}`)) say("upload", "")
    say("page", failure.message)
    refreshSoon()
  }
}

function refreshSoon() {
  clearTimeout(nextRefresh)
  nextRefresh = setTimeout(refresh, 2000)
}

// The server may still be saving an upload that got no reply. This looks for it less and less often,
// for about an hour.
function keepLooking(seconds = 2) {
  clearTimeout(nextLook)
  if (seconds > 3600) return
  nextLook = setTimeout(() => {
    keepLooking(2 * seconds)
    return refresh()
  }, 1000 * seconds)
}

async function showTeams() {
  offer("team", await getAll("/teams", "teams"))
  hasTeams = true
}

// Returns the rule sets that it found, even if the member has gone on to another team.
async function showRuleSets() {
  const isLatest = beginMenuTurn()
  needsRuleSets = false
  try {
    const ruleSets = await getAll(`${teamPath()}/rule-sets`, "rule_sets")
    if (isLatest()) offerRuleSets(ruleSets)
    return ruleSets
  } catch (failure) {
    if (isLatest()) needsRuleSets = true
    throw failure
  }
}

// This keeps the member's choice. If that has been deleted, nothing is chosen in its place.
function offerRuleSets(ruleSets) {
  const [chosen, wasEmpty] = [element("rule-set").value, offered.length === 0]
  const choices = ruleSets.map(each => ({ id: each.id, name: labelOf(each, ruleSets) }))
  const isKept = choices.some(each => each.id === chosen)
  offer("rule-set", isKept || wasEmpty ? choices : [{ id: "", name: "Choose one" }, ...choices])
  if (isKept) element("rule-set").value = chosen
  offered = ruleSets
  if (wasEmpty) noticed = offered
}

function chooseRuleSet() {
  noticed = offered
  beginNewTrace()
}

// Two of one name may have been saved in the same second, so each also has its place among them.
function labelOf(ruleSet, ruleSets) {
  const namesakes = ruleSets.filter(each => each.name === ruleSet.name)
  if (namesakes.length === 1) return ruleSet.name
  const place = namesakes.indexOf(ruleSet)
  const age = place === 0 ? "newest" : `${place} behind`
  return `${ruleSet.name} (${age}, saved ${localTime(ruleSet.saved_at)})`
}

async function showTraces() {
  const [team, path, shown] = [teamPath(), tracesPath(), cursors]
  const isLatest = beginListTurn()
  const { traces, next } = await get(path)
  if (!isLatest() || path !== tracesPath()) return
  const focused = document.activeElement
  element("traces").replaceChildren(...traces.map(trace => {
    const onclick = handler(() => openReport(team, trace))
    const disabled = trace.verdict === "waiting"
    const open = make("button", { id: `open-${trace.id}`, onclick, disabled }, "Report")
    const verdict = trace.problem ? `${trace.verdict}: ${trace.problem}` : trace.verdict
    const priority = trace.urgent ? make("strong", {}, "Urgent") : ""
    return row(trace.name, localTime(trace.uploaded_at), verdict, priority, open)
  }))

  // A button that had the focus has just been replaced.
  if (document.activeElement !== focused) element(focused.id)?.focus({ preventScroll: true })

  element("newer").hidden = shown.length === 1
  element("newer").onclick = handler(() => turnTo(shown.slice(0, -1)))
  element("older").hidden = next === undefined
  element("older").onclick = handler(() => turnTo([...shown, next]))

  if (traces.some(trace => trace.verdict === "waiting")) refreshSoon()
}

// Says why the page won't send a trace.
class Objection extends Error {}

// The clock and scope stay in their fields for the next dump, so they mustn't be sent with CSV.
function samplingQuery(file) {
  if (!/\.vcd$/i.test(file.name)) return ""
  const [clock, scope] = ["clock", "scope"].map(id => encodeURIComponent(element(id).value.trim()))
  if (!clock) throw new Objection(`${file.name} needs the name of its clock.`)
  return scope ? `&clock=${clock}&scope=${scope}` : `&clock=${clock}`
}

// Brings the menu up to date, and objects if the member should choose again.
async function checkRuleSet(file) {
  const objection = why => new Objection(`${file.name} wasn't sent: ${why}`)
  if (!element("team").value) throw objection("choose a team.")
  const [chosen, known] = [offered.find(each => each.id === element("rule-set").value), noticed]
  const ruleSets = await showRuleSets()
  noticed = offered
  if (!chosen) throw objection("choose a rule set.")

  const newest = ruleSets.find(each => each.name === chosen.name)
  if (newest && ![chosen, ...known].some(each => each.id === newest.id)) {
    throw objection(`there's a newer rule set named ${chosen.name}. Choose one, and press Upload again.`)
  }

  if (!ruleSets.some(each => each.id === chosen.id)) {
    throw objection(`the rule set ${chosen.name} has been deleted.`)
  }
}

// The server saves only one trace for a key. A page that's served over plain HTTP has no
// crypto.randomUUID, and a browser may fire no event when a file of the same name is picked.
function idempotencyKey(file, path) {
  if (unconfirmed?.file !== file || unconfirmed.path !== path) {
    unconfirmed = { file, path, key: crypto.getRandomValues(new Uint32Array(4)).join("-") }
  }

  return unconfirmed.key
}

function beginNewTrace() { unconfirmed = null }

// Sends the file with the choices as they are now, and returns its trace's id.
async function sendTrace(file) {
  const sampling = samplingQuery(file)
  const urgency = element("urgent").checked ? "&urgent=true" : ""
  const query = `name=${encodeURIComponent(file.name)}${sampling}${urgency}`
  const path = `${teamPath()}/rule-sets/${element("rule-set").value}/traces?${query}`
  const headers = {
    "content-type": sampling ? "text/plain" : "text/csv",
    "idempotency-key": idempotencyKey(file, path),
  }

  await checkRuleSet(file)
  return (await (await send("POST", path, file, headers)).json()).id
}

async function upload() {
  const [file] = element("file").files
  uploadedId = null
  say("upload", `Uploading ${file.name}…`)
  element("send").disabled = true
  try {
    uploadedId = await sendTrace(file)
    beginNewTrace()
    element("urgent").checked = false
    say("upload", `Uploaded ${file.name}.`)
  } catch (failure) {
    if (failure instanceof Objection) return say("upload", failure.message)
    if (failure.status < 500) return say("upload", `The upload of ${file.name} failed: ${failure.message}`)
    const cause = failure.status ? failure.message : "no reply came from the server"
    say("upload", `${file.name} may not have been saved (${cause}). Press Upload to try again.`)
    keepLooking()
  } finally {
    element("send").disabled = false
  }

  await turnTo([""])
}

// No reply that's still on its way can open a report, or download its sheet, after this.
function closeReport() {
  element("report").hidden = true
  say("report", "")
  return beginReportTurn()
}

async function openReport(team, trace) {
  const isLatest = closeReport()
  const path = `${team}/traces/${trace.id}`
  try {
    const report = await get(path)
    const ruleSet = offered.find(each => each.id === report.rule_set)
      ?? await get(`${team}/rule-sets/${report.rule_set}`)
    if (!isLatest()) return
    element("sheet").onclick = handler(() => download(`${path}/violations.csv`, trace.name, isLatest))
    showReport(report, ruleSet)
  } catch (failure) {
    if (isLatest()) sayUnloaded(`The report on ${trace.name}`, failure)
  }
}

// The button that was pressed may be far below the message.
function sayUnloaded(what, failure) {
  say("report", `${what} couldn't be loaded: ${failure.message}`)
  element("message").scrollIntoView()
}

function showReport(report, ruleSet) {
  element("report-title").textContent = `${report.name}: ${report.verdict}`
  element("report-uploaded").textContent = `Uploaded ${localTime(report.uploaded_at)}`
  element("report-rule-set").textContent =
    `Rule set ${ruleSet.name}, saved ${localTime(ruleSet.saved_at)}`
  element("report-note").textContent =
    report.problem ?? `Cycles ${report.first_cycle} to ${report.last_cycle}`
  element("report-sampling").textContent = `Clock ${report.clock}, scope ${report.scope ?? "none"}`
  for (const id of ["report-sampling", "time-heading"]) element(id).hidden = !report.clock
  element("rules").replaceChildren(...(report.rules ?? []).map(rule => {
    const time = report.clock ? [rule.time ?? ""] : []
    return row(rule.rule, `${rule.first_violation ?? "none"}`, ...time)
  }))
  element("sheet").hidden = !report.rules
  element("report").hidden = false
  element("report").scrollIntoView()
}

// A plain link wouldn't send the token.
async function download(path, traceName, isStillWanted) {
  say("report", "")
  try {
    const sheet = await (await send("GET", path)).blob()
    if (!isStillWanted()) return
    const href = URL.createObjectURL(sheet)
    make("a", { href, download: `violations-${traceName.replace(/\.(csv|vcd)$/, "")}.csv` }).click()
  } catch (failure) {
    if (isStillWanted()) sayUnloaded(`The spreadsheet for ${traceName}`, failure)
  }
}

element("login").onsubmit = handler(logIn)
element("logout").onclick = handler(logOut)
element("team").onchange = handler(changeTeam)
element("rule-set").onchange = chooseRuleSet
for (const id of ["file", "urgent", "clock", "scope"]) element(id).onchange = beginNewTrace
element("upload").onsubmit = handler(upload)
