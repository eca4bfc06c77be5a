// A network on which nothing moves until a test moves it. A request is first served, and its reply
// is then delivered. Either can be lost instead.
import { setImmediate as nextTurn } from "node:timers/promises"

export class PoorNetwork {
  calls = []  // those that the page is waiting on, oldest first

  // A tab's `network` is given each request, and a function that sends it to the server.
  carry = (request, send) => new Promise((resolve, reject) => {
    this.calls.push({ ...request, send, resolve, reject, reply: null, isStalled: false })
  })

  get moving() { return this.calls.filter(call => !call.isStalled) }

  async serve(call) { call.reply ??= await call.send() }

  async stall(call) {
    await this.serve(call)
    call.isStalled = true
  }

  async deliver(call) {
    await this.serve(call)
    await this.#end(call, () => call.resolve(call.reply))
  }

  lose(call) { return this.#end(call, () => call.reject(new TypeError("Failed to fetch"))) }

  // Returns once the page has done all that it can without another reply.
  async #end(call, answer) {
    this.calls = this.calls.filter(each => each !== call)
    answer()
    await nextTurn()
  }
}
