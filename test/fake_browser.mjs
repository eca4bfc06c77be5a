// Just enough of a browser to run the page: it loads the real markup and script from the server,
// and makes real requests. It has no layout. A script that uses anything that isn't here fails, and
// that includes innerHTML, and what a page doesn't get over plain HTTP, such as crypto.randomUUID.
import assert from "node:assert/strict"
import vm from "node:vm"

class Element {
  children = []
  parent = null
  id = ""; src = ""; href = ""; download = ""; accept = ""
  hidden = false; disabled = false; required = false; checked = false
  onclick = null; onchange = null; onsubmit = null
  files = []
  #value = ""
  #tab

  constructor(tab, tag) {
    this.#tab = tab
    this.tag = tag
    Object.seal(this)
  }

  // A select shows its first option until another is chosen.
  get value() {
    if (this.tag !== "select") return this.#value
    const options = this.children
    return (options.find(option => option.value === this.#value) ?? options[0])?.value ?? ""
  }

  set value(value) { this.#value = String(value) }

  get textContent() { return this.children.map(child => child.textContent ?? child).join("") }
  set textContent(text) { this.replaceChildren(text) }

  append(...children) {
    for (const child of children) {
      if (child instanceof Element) child.parent = this
      this.children.push(child instanceof Element ? child : String(child))
    }
  }

  replaceChildren(...children) {
    if (this.find(each => each === this.#tab.focused).length) this.#tab.focused = null
    this.children = []
    this.#value = ""
    this.append(...children)
  }

  // Only a link that saves a file is clicked by the script.
  click() {
    assert(this.tag === "a" && this.download)
    this.#tab.downloads.push({ name: this.download, file: this.#tab.blobs.get(this.href) })
  }

  focus() { this.#tab.focused = this }
  scrollIntoView() {}

  // Everything inside this element that passes the test, and isn't in one that `skips` passes.
  find(test, skips = () => false) {
    return this.children
      .filter(child => child instanceof Element && !skips(child))
      .flatMap(child => [...(test(child) ? [child] : []), ...child.find(test, skips)])
  }

  shown(...tags) { return this.find(each => tags.includes(each.tag), each => each.hidden) }
  closest(tag) { return this.tag === tag ? this : this.parent?.closest(tag) }
}

function parse(tab, markup) {
  const root = new Element(tab, "document")
  let open = root
  for (const [, slash, tag, attributes, text] of markup.matchAll(/<(\/?)([!\w]+)([^>]*)>|([^<]+)/g)) {
    if (text) {
      open.append(text)
    } else if (slash) {
      assert.equal(tag, open.tag, "the markup closes the wrong tag")
      open = open.parent
    } else {
      const element = new Element(tab, tag)
      for (const [, name, value] of attributes.matchAll(/([\w-]+)(?:="([^"]*)")?/g)) {
        if (name in element) element[name] = value ?? true
      }

      open.append(element)
      if (!["!doctype", "meta", "input"].includes(tag)) open = element
    }
  }

  return root
}

// Its body has all arrived, so the page never waits to read it.
export const replyOf = (status, body) => ({
  status,
  ok: status < 300,
  text: async () => body,
  json: async () => JSON.parse(body),
  blob: async () => new Blob([body]),
})

function only(found, what) {
  assert.equal(found.length, 1, `the page should show one ${what}`)
  return found[0]
}

// Its steps find controls as a person does, by their words, and only while they're shown.
export class Tab {
  downloads = []
  blobs = new Map()
  focused = null
  lastAuthorization = null
  isOffline = false
  editReply = null
  beforeRequest = null  // This may hold a request back, or throw to lose it.
  network = (_request, send) => send()
  #timers = new Map()
  #lastTimer = 0
  #isReloading = false

  static async open(origin) {
    const tab = Object.assign(new Tab(), { origin })
    await tab.#load()
    return tab
  }

  async #load() {
    this.#timers.clear()
    this.#isReloading = false
    this.root = parse(this, await (await this.#fetch("/")).text())
    const { src } = only(this.root.shown("script"), "script")
    const script = await (await this.#fetch(src)).text()
    const tab = this
    vm.runInNewContext(`"use strict"; ${script}`, {
      document: {
        get activeElement() { return tab.focused ?? tab.root },
        getElementById: id => this.root.find(each => each.id === id)[0] ?? null,
        createElement: tag => new Element(this, tag),
      },
      fetch: (path, options) => this.#fetch(path, options),
      crypto: { getRandomValues: array => crypto.getRandomValues(array) },
      location: { reload: () => { this.#isReloading = true } },
      setTimeout: action => { this.#timers.set(++this.#lastTimer, action); return this.#lastTimer },
      clearTimeout: id => this.#timers.delete(id),
      URL: {
        createObjectURL: blob => {
          const address = `blob:${this.blobs.size}`
          this.blobs.set(address, blob)
          return address
        },
      },
    }, { filename: src })
  }

  async #fetch(path, options = {}) {
    if (this.isOffline) throw new TypeError("Failed to fetch")
    await this.beforeRequest?.(options.method)
    this.lastAuthorization = options.headers?.authorization
    const headers = { ...options.headers }
    if (options.method === "POST") headers.origin = this.origin
    return this.network({ method: options.method, path }, async () => {
      const response = await fetch(new URL(path, this.origin), { ...options, headers })
      const text = await response.text()
      return replyOf(response.status, this.editReply?.(text) ?? text)
    })
  }

  // The page's handlers return promises, so a step is over when its work is.
  async #fire(handler) {
    assert(handler, "the control has no handler")
    let isPrevented = false
    const work = handler({ preventDefault: () => { isPrevented = true } })
    const wasPrevented = isPrevented
    await work
    if (this.#isReloading) await this.#load()
    return wasPrevented
  }

  field(label) {
    const labels = this.root.shown("label").filter(each => each.children[0].trim() === label)
    return only(only(labels, `field ${label}`).shown("input", "select"), `control for ${label}`)
  }

  options(label) { return this.field(label).children.map(option => option.textContent) }

  // `properties` has the field's new value, files or tick.
  async change(label, properties) {
    const field = Object.assign(this.field(label), properties)
    if (field.onchange) await this.#fire(field.onchange)
  }

  choose(label, text) {
    const { value } = only(this.field(label).children.filter(each => each.textContent === text), text)
    return this.change(label, { value })
  }

  buttons(text, within = this.root) {
    return within.shown("button").filter(each => each.textContent === text)
  }

  async click(text, within = this.root) {
    const button = only(this.buttons(text, within), `button ${text}`)
    assert(!button.disabled, `${text} is disabled`)
    const form = button.closest("form")
    if (!form) return this.#fire(button.onclick)
    const isBlank = field => field.required && !field.value && !field.files.length
    if (form.shown("input", "select").some(isBlank)) return
    assert(await this.#fire(form.onsubmit), "the form would have left the page")
  }

  get hasTimers() { return this.#timers.size > 0 }

  // Runs the timers that are set, without waiting for them. Returns whether there were any.
  async runTimers() {
    const actions = [...this.#timers.values()]
    this.#timers.clear()
    for (const action of actions) await action()
    return actions.length > 0
  }

  #shownById(id) { return this.root.find(each => each.id === id, each => each.hidden)[0] }

  text(id) { return this.#shownById(id)?.textContent }
  rows(id) { return this.#shownById(id)?.children }
  cells(id) { return this.rows(id)?.map(row => row.children.map(cell => cell.textContent)) }
}
