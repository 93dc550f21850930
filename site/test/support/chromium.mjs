// Serves the built site on the loopback address, and opens it in Chromium. The page's clock moves
// only during `wait`, so a slow machine gives the same results.
import { spawn } from "node:child_process"
import { EventEmitter, once } from "node:events"
import { mkdtemp, readFile, rm } from "node:fs/promises"
import { createServer } from "node:http"
import { tmpdir } from "node:os"
import { extname, join } from "node:path"
import { setTimeout as delay } from "node:timers/promises"

const contentTypes = { ".html": "text/html", ".js": "text/javascript", ".css": "text/css" }
const timeLimitMs = 120_000

async function serve(folder) {
  const server = createServer(async (request, response) => {
    const { pathname } = new URL(request.url, "http://site")
    const file = join(folder, pathname === "/" ? "index.html" : pathname)
    const body = await readFile(file).catch(() => null)
    const type = contentTypes[extname(file)] ?? "application/octet-stream"
    response.writeHead(body ? 200 : 404, { "content-type": type }).end(body)
  })
  await once(server.listen(0, "127.0.0.1"), "listening")
  return server
}

function launch(profile) {
  const flags = ["--headless", "--remote-debugging-pipe", `--user-data-dir=${profile}`]
  if (process.getuid() === 0) flags.push("--no-sandbox") // Chromium has no sandbox for root.
  const program = process.env.CHROME_PATH ?? process.env.CHROME ?? "chromium"
  return spawn(program, flags, { stdio: ["ignore", "ignore", "ignore", "pipe", "pipe"] })
}

// Speaks the DevTools protocol, in which each message is JSON and ends with a zero byte.
function connect(chromium) {
  const messages = new EventEmitter()
  const signal = AbortSignal.timeout(timeLimitMs)
  let unread = ""
  let lastId = 0
  chromium.stdio[4].setEncoding("utf8").on("data", (text) => {
    const parts = (unread + text).split("\0")
    unread = parts.pop()
    for (const part of parts) {
      const message = JSON.parse(part)
      messages.emit(message.method ?? `reply ${message.id}`, message)
    }
  })

  const next = async (name) => (await once(messages, name, { signal }))[0]
  async function send(method, params, sessionId) {
    const id = ++lastId
    chromium.stdio[3].write(JSON.stringify({ id, method, params, sessionId }) + "\0")
    const { result, error } = await next(`reply ${id}`)
    if (error) throw new Error(`${method}: ${error.message}`)
    return result
  }

  return { send, next }
}

async function openTab(browser, url, firstScript) {
  const { targetId } = await browser.send("Target.createTarget", { url: "about:blank" })
  const { sessionId } = await browser.send("Target.attachToTarget", { targetId, flatten: true })
  const send = (method, params) => browser.send(method, params, sessionId)

  async function evaluate(expression) {
    const options = { expression, awaitPromise: true, returnByValue: true, userGesture: true }
    const { result, exceptionDetails } = await send("Runtime.evaluate", options)
    if (exceptionDetails) throw new Error(`${expression}: ${result.description}`)
    return result.value
  }

  async function wait(seconds) {
    const budget = { policy: "pauseIfNetworkFetchesPending", budget: seconds * 1000 }
    const spent = browser.next("Emulation.virtualTimeBudgetExpired")
    await Promise.all([spent, send("Emulation.setVirtualTimePolicy", budget)])
  }

  // A page whose clock has stopped can't finish anything, so this nudges it along meanwhile.
  async function nudged(result) {
    const ended = result.then(() => true, () => true)
    while (!(await Promise.race([ended, delay(50, false)]))) await wait(0.001)
    return result
  }

  const resultOf = (expression) => nudged(evaluate(expression))
  const command = (method, params) => nudged(send(method, params))

  const resize = (width, height) =>
    command("Emulation.setDeviceMetricsOverride", { width, height, deviceScaleFactor: 1, mobile: false })

  const click = (label) =>
    evaluate(`[...document.querySelectorAll("button")]
      .find((it) => (it.ariaLabel ?? it.textContent.trim()) === ${JSON.stringify(label)}).click()`)

  // One quick stroke of the mouse from the left of an element to its right, half way up.
  const sweep = (selector) =>
    evaluate(`{
      const grid = document.querySelector(${JSON.stringify(selector)})
      const { left, right, top, height } = grid.getBoundingClientRect()
      const mouse = { bubbles: true, pointerId: 1, clientY: top + height / 2 }
      for (const [type, clientX] of [["down", left + 1], ["move", right - 1], ["up", right - 1]]) {
        grid.dispatchEvent(new PointerEvent("pointer" + type, { ...mouse, clientX }))
      }
    }`)

  await send("Page.enable")
  await send("Page.addScriptToEvaluateOnNewDocument", { source: firstScript })
  await Promise.all([browser.next("Page.loadEventFired"), send("Page.navigate", { url })])
  await wait(3)
  return { wait, click, sweep, resultOf, command, resize }
}

// Opens `address` with `firstScript` ahead of the page's own, and gives the tab to `use`.
export async function withTab(address, firstScript, use) {
  const server = await serve(process.env.SITE)
  const profile = await mkdtemp(join(tmpdir(), "chromium-"))
  const chromium = launch(profile)
  const closed = once(chromium, "close")
  try {
    const url = `http://127.0.0.1:${server.address().port}${address}`
    return await use(await openTab(connect(chromium), url, firstScript))
  } finally {
    chromium.kill()
    await closed
    server.close()
    await rm(profile, { recursive: true, force: true, maxRetries: 10 })
  }
}
