// Opens the built site in Chromium, on the real clock, and talks to it by the DevTools protocol.
import { spawn, spawnSync } from "node:child_process"
import { once } from "node:events"
import { mkdtemp, readFile, rm } from "node:fs/promises"
import { createServer } from "node:http"
import { tmpdir } from "node:os"
import { extname, join } from "node:path"
import * as inPage from "./in_page.mjs"

const contentTypes = { ".html": "text/html", ".js": "text/javascript", ".css": "text/css", ".svg": "image/svg+xml" }

async function serve(folder) {
  const server = createServer(async (request, response) => {
    const file = join(folder, join("/", request.url === "/" ? "index.html" : request.url))
    const body = await readFile(file).catch(() => null)
    response.writeHead(body ? 200 : 404, { "content-type": contentTypes[extname(file)] ?? "text/plain" })
    response.end(body)
  })
  await once(server.listen(0, "127.0.0.1").unref(), "listening")
  return `http://127.0.0.1:${server.address().port}/`
}

function launch(profile) {
  const names = [process.env.CHROME_PATH, process.env.CHROME, "chromium", "chromium-browser", "google-chrome"]
  const program = names.find(name => name && spawnSync(name, ["--version"]).status === 0)
  if (!program) throw new Error("Chromium isn't on the PATH, and CHROME_PATH doesn't name it")

  // A partial repaint can smooth an edge differently from a whole one, which isn't the page's doing.
  const flags = ["--headless", "--remote-debugging-pipe", "--disable-gpu", "--disable-partial-raster"]
  if (process.getuid?.() === 0) flags.push("--no-sandbox") // Chromium has none for root.
  return spawn(program, [...flags, `--user-data-dir=${profile}`], {
    stdio: ["ignore", "ignore", "ignore", "pipe", "pipe"],
  })
}

// Each message on the pipes is JSON that ends with a zero byte.
function connect(browser) {
  const waiting = new Map()
  let lastId = 0, unread = ""
  browser.stdio[4].setEncoding("utf8").on("data", text => {
    const messages = (unread + text).split("\0")
    unread = messages.pop()
    for (const reply of messages.map(message => JSON.parse(message))) waiting.get(reply.id)?.(reply)
  })

  return async (method, params, sessionId) => {
    const id = ++lastId
    browser.stdio[3].write(JSON.stringify({ id, method, params, sessionId }) + "\0")
    const { result, error } = await new Promise(resolve => waiting.set(id, resolve))
    waiting.delete(id)
    if (error) throw new Error(`${method}: ${error.message}`)
    return result
  }
}

async function openTab(send, url, { width, height, scheme, hasTouch = false, hasForcedColors = false }) {
  const { targetId } = await send("Target.createTarget", { url: "about:blank" })
  const { sessionId } = await send("Target.attachToTarget", { targetId, flatten: true })
  const ask = (method, params) => send(method, params, sessionId)
  const resize = (width, height) => ask("Emulation.setDeviceMetricsOverride", { width, height, deviceScaleFactor: 1, mobile: hasTouch })
  await resize(width, height)
  await ask("Emulation.setTouchEmulationEnabled", { enabled: hasTouch })
  await ask("Emulation.setEmulatedMedia", {
    features: [{ name: "prefers-color-scheme", value: scheme }, { name: "forced-colors", value: hasForcedColors ? "active" : "none" }],
  })
  await ask("Page.navigate", { url })

  async function evaluate(expression) {
    const reply = await ask("Runtime.evaluate", { expression, awaitPromise: true, returnByValue: true })
    if (reply.exceptionDetails) throw new Error(reply.exceptionDetails.exception.description)
    return reply.result.value
  }

  return {
    // The function runs in the page, so it can use nothing of its script but its arguments, and the
    // functions that `define` has put there.
    run: (code, ...values) => evaluate(`(${code})(...${JSON.stringify(values)})`),
    define: (...functions) => evaluate(functions.join("\n")),
    resize,
    mouse: (type, button, { x, y }) => ask("Input.dispatchMouseEvent", { type, button, x, y, clickCount: 1 }),
    refuseClipboard: () => send("Browser.setPermission", { permission: { name: "clipboard-write" }, setting: "denied" }),
    screenshot: async () => Buffer.from((await ask("Page.captureScreenshot", { optimizeForSpeed: true })).data, "base64"),
    close: () => send("Target.closeTarget", { targetId }),
  }
}

// Gives `steps` a function that opens a tab, from a link's fragment and a screen, and waits for the
// link's card. For a link with no card, pass a selector for something else to wait for.
export async function withSite(folder, steps) {
  const address = await serve(folder)
  const profile = await mkdtemp(join(tmpdir(), "chromium-"))
  const browser = launch(profile)
  const [send, exited] = [connect(browser), once(browser, "exit")]
  try {
    await steps(async (fragment, screen, awaited = ".inspector") => {
      const tab = await openTab(send, `${address}#${fragment}`, screen)
      await tab.define(...Object.values(inPage))
      await tab.run(inPage.waitFor, awaited)
      return tab
    })
  } finally {
    send("Browser.close")
    await exited
    await rm(profile, { recursive: true, force: true, maxRetries: 10 })
  }
}
