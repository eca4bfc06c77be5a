// Starts the built server, and uses it through its routes and its page, for the page's tests.
import assert from "node:assert/strict"
import { spawn } from "node:child_process"
import { once } from "node:events"
import { setTimeout as sleep } from "node:timers/promises"
import { Tab } from "./fake_browser.mjs"

export const origin = process.env.URL
const password = "a long password"

let server

export async function start() {
  server = spawn(process.env.PROGRAM, { stdio: ["ignore", "pipe", "inherit"] })
  await once(server.stdout, "data")
}

export async function kill() {
  if (server.kill("SIGKILL")) await once(server, "exit")
}

export async function call(token, method, path, body) {
  const headers = { authorization: `Bearer ${token}`, "content-type": "application/json" }
  const sent = body instanceof File ? body : JSON.stringify(body)
  const response = await fetch(origin + path, { method, headers, body: sent })
  assert(response.ok, `${method} ${path} got ${response.status}`)
  return response.status === 204 ? null : response.json()
}

export const signUp = async name => (await call("", "POST", "/join", { name, password })).token

export async function submitLogin(tab, name, typedPassword = password) {
  tab.field("Name").value = name
  tab.field("Password").value = typedPassword
  await tab.click("Log in")
}

export async function logIn(name, typedPassword) {
  const tab = await Tab.open(origin)
  await submitLogin(tab, name, typedPassword)
  return tab
}

export async function upload(tab, name, contents) {
  await tab.change("Trace", { files: [new File([contents], name)] })
  await tab.click("Upload")
}

export const traceNames = tab => tab.cells("traces").map(([name]) => name)
export const verdicts = tab => tab.cells("traces").map(([name, , verdict]) => `${name}: ${verdict}`)

// Lets the page refresh itself until it stops.
export async function settle(tab) {
  for (let tries = 0; await tab.runTimers(); tries++) {
    assert(tries < 2_000, "the page never stopped refreshing")
    await sleep(20)
  }
}

export const localTime = moment => new Date(moment).toLocaleString()

// Saves a rule set with one line, rst, and returns its summary.
export function saveRuleSet({ token, team }, name, minHold = 2) {
  const resets = [{ signal: "rst", active: "high", min_hold: minHold }]
  return call(token, "POST", `${team}/rule-sets`, { name, resets })
}

export async function foundEmptyTeam(token, name) {
  return { token, team: `/teams/${(await call(token, "POST", "/teams", { name })).id}` }
}

export const tracesOf = async ({ token, team }) => (await call(token, "GET", `${team}/traces`)).traces

// Takes a step, and holds back the server's reply to the first request that matches. Returns a
// function that lets the reply through.
export async function holdReply(tab, pattern, step) {
  const usual = tab.network
  let release, work
  await new Promise(onHeld => {
    tab.network = async (request, send) => {
      if (!pattern.test(`${request.method} ${request.path}`)) return usual(request, send)
      tab.network = usual
      const reply = await send()
      await new Promise(resolve => { release = resolve; onHeld() })
      return reply
    }

    work = step()
  })

  return () => { release(); return work }
}
