// A network on which nothing moves until a test moves it. A request is first served, and its reply
// is then delivered. Either can be lost instead.
import { setImmediate as nextTurn } from "node:timers/promises"
import { replyOf } from "./fake_browser.mjs"

export class PoorNetwork {
  calls = []  // those that the page is waiting on, oldest first
  strays = []  // those that it has given up on, which have yet to reach the server

  // A tab's `network` is given each request, and a function that sends it to the server.
  carry = (request, send) => new Promise((resolve, reject) => {
    this.calls.push({ ...request, send, resolve, reject, reply: null, isStalled: false })
  })

  get moving() { return this.calls.filter(call => !call.isStalled) }

  async serve(call) { call.reply ??= await call.send() }

  async stall(call) {
    await this.serve(call)
    call.isStalled = true
  }

  async deliver(call) {
    await this.serve(call)
    await this.#end(call, () => call.resolve(call.reply))
  }

  lose(call) { return this.#end(call, () => call.reject(new TypeError("Failed to fetch"))) }

  // The page hears of a failure, or a proxy answers it, but the server goes on with the request.
  cutOff(call) {
    this.strays.push(call)
    return this.lose(call)
  }

  timeOut(call) {
    this.strays.push(call)
    const body = call.reply ? "<h1>Gateway Timeout</h1>" : '{"message": "it took too long"}'
    return this.#end(call, () => call.resolve(replyOf(504, body)))
  }

  async serveStrays() { for (const call of this.strays.splice(0)) await this.serve(call) }

  // Returns once the page has done all that it can without another reply.
  async #end(call, answer) {
    this.calls = this.calls.filter(each => each !== call)
    answer()
    await nextTurn()
  }
}
