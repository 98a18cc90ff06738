// Serves the built page and drives it in Chromium, for what a page test can't do.
import assert from "node:assert/strict"
import { spawn } from "node:child_process"
import { once } from "node:events"
import { mkdtemp, readFile, rm } from "node:fs/promises"
import { createServer } from "node:http"
import { tmpdir } from "node:os"
import { extname, join } from "node:path"
import { setTimeout as sleep } from "node:timers/promises"

const types = { ".html": "text/html", ".js": "text/javascript", ".css": "text/css", ".svg": "image/svg+xml" }

// Once the page has loaded, each request goes to `tab.network(response, file)`.
export const healthy = (response, file) => response.end(file)

// "3b5" is a ball of lift 3, hand B, column 5, as in notation.tests.
const move = word => ({
  size: ["small", "medium", "large"][word[0] - 1],
  hand: "abc".indexOf(word[1]),
  column: word[2] - 1,
  pries: word.endsWith("!"),
})

class Tab {
  network = healthy

  constructor(send, address) {
    Object.assign(this, { send, address })
  }

  // Runs the function in the page.
  async run(code, ...values) {
    const expression = `(${code})(...${JSON.stringify(values)})`
    const reply = await this.send("Runtime.evaluate", { expression, awaitPromise: true, returnByValue: true })
    assert(!reply.exceptionDetails, reply.exceptionDetails?.exception?.description)
    return reply.result.value
  }

  async expectWithin(seconds, what, condition) {
    const deadline = performance.now() + 1000 * seconds
    while (performance.now() < deadline && !(await condition())) await sleep(25)
    assert(performance.now() < deadline, `expected ${what} within ${seconds} seconds`)
  }

  // Loads the page, which finds these moves in its save.
  async open(words, opponent = "friend") {
    this.network = healthy
    await this.visit("/ball.svg", "svg")
    const moves = words.split(" ").filter(word => word).map(move)
    await this.run(save => localStorage.setItem("duel", save), JSON.stringify({ opponent, moves }))
    await this.visit("/", "main")
  }

  async visit(path, selector) {
    await this.send("Page.navigate", { url: this.address + path })
    await this.expectWithin(60, `${path} to load`, () => this.run(
      (path, selector) => location.pathname == path && document.readyState == "complete" && !!document.querySelector(selector),
      path,
      selector,
    ))
  }

  text(selector) {
    return this.run(selector => document.querySelector(selector)?.innerText ?? "", selector)
  }

  savedMoves() {
    return this.run(() => JSON.parse(localStorage.getItem("duel")).moves)
  }

  async press(key) {
    for (const type of ["keyDown", "keyUp"]) await this.send("Input.dispatchKeyEvent", { type, key })
  }

  async click(selector) {
    const spot = await this.run(selector => {
      const box = document.querySelector(selector).getBoundingClientRect()
      return { x: box.x + box.width / 2, y: box.y + box.height / 2 }
    }, selector)
    await this.send("Input.dispatchMouseEvent", { type: "mouseMoved", ...spot })
    for (const type of ["mousePressed", "mouseReleased"]) {
      await this.send("Input.dispatchMouseEvent", { type, ...spot, button: "left", clickCount: 1 })
    }
  }
}

// Runs each of `cases`, which are a title and a function of a tab, and reports those that fail.
export async function check(cases) {
  const profile = await mkdtemp(join(tmpdir(), "hold-it-under-"))
  const chromium = spawn(process.env.CHROME_PATH ?? "chromium", [
    "--headless",
    "--remote-debugging-pipe",
    "--disable-background-networking",
    `--user-data-dir=${profile}`,
    // Chromium won't start as root with its sandbox.
    ...(process.getuid() == 0 ? ["--no-sandbox"] : []),
  ], { stdio: ["ignore", "ignore", "ignore", "pipe", "pipe"] })
  const send = connect(chromium.stdio[3], chromium.stdio[4])

  try {
    for (const [title, steps] of cases) {
      await inNewTab(send, steps).catch(error => {
        console.error(`${title}: ${error.message}`)
        process.exitCode = 1
      })
    }
  } finally {
    chromium.kill()
    await once(chromium, "close")
    await rm(profile, { recursive: true, force: true, maxRetries: 5 })
  }
}

// Each tab has a server of its own, and so its own storage and connections.
async function inNewTab(send, steps) {
  let tab
  const server = createServer(async (request, response) => {
    const path = join(process.env.SITE, request.url == "/" ? "index.html" : request.url)
    const file = await readFile(path).catch(() => null)
    if (!file) return response.writeHead(404).end()
    response.setHeader("content-type", types[extname(path)] ?? "text/plain")
    response.setHeader("cache-control", "no-store")
    tab.network(response, file)
  })
  await once(server.listen(0, "127.0.0.1"), "listening")

  const { targetId } = await send("Target.createTarget", { url: "about:blank" })
  const { sessionId } = await send("Target.attachToTarget", { targetId, flatten: true })
  tab = new Tab((method, params) => send(method, params, sessionId), `http://127.0.0.1:${server.address().port}`)
  try {
    // A small picture is quick to paint.
    await tab.send("Emulation.setDeviceMetricsOverride", { width: 390, height: 844, deviceScaleFactor: 1, mobile: false })
    await steps(tab)
  } finally {
    await send("Target.closeTarget", { targetId })
    server.close()
    server.closeAllConnections()
  }
}

// Chromium's DevTools protocol, in which each message is JSON and then a zero byte.
function connect(requests, replies) {
  const waiting = []
  let unread = ""
  replies.setEncoding("utf8").on("data", chunk => {
    const messages = (unread + chunk).split("\0")
    unread = messages.pop()
    for (const message of messages.map(text => JSON.parse(text))) waiting[message.id]?.(message)
  })

  return (method, params, sessionId) => new Promise((resolve, reject) => {
    const id = waiting.push(({ error, result }) => error ? reject(new Error(error.message)) : resolve(result)) - 1
    requests.write(JSON.stringify({ id, method, params, sessionId }) + "\0")
  })
}
