// Serves the built page, and opens it in Chromium for the scripts beside this.
import assert from "node:assert/strict"
import { spawn } from "node:child_process"
import { mkdtempSync, readFileSync, rmSync } from "node:fs"
import { createServer } from "node:http"
import { tmpdir } from "node:os"
import { extname, join } from "node:path"
import { setTimeout as sleep } from "node:timers/promises"

const types = { ".html": "text/html", ".js": "text/javascript", ".css": "text/css" }

// Without this, the page would take it for a touch screen, and leave the letters off its keys.
const withMouse = "--blink-settings=primaryHoverType=2,availableHoverTypes=2,primaryPointerType=4,availablePointerTypes=4"

// `extras` has the text of any other files, by their paths.
function serve(folder, extras) {
  const server = createServer((request, response) => {
    const { pathname } = new URL(request.url, "http://site")
    const file = join(folder, pathname === "/" ? "index.html" : pathname)
    try {
      const body = extras[pathname] ?? readFileSync(file)
      response.writeHead(200, { "content-type": types[extname(file)] ?? "text/plain" }).end(body)
    } catch {
      response.writeHead(404).end()
    }
  })

  return new Promise(resolve => server.listen(0, "127.0.0.1", () => resolve(server)))
}

// Returns a function that sends a command of the DevTools protocol, and waits for its answer.
function connect(chromium) {
  const waiting = new Map()
  let unread = ""
  chromium.stdio[4].on("data", chunk => {
    const messages = (unread + chunk).split("\0")
    unread = messages.pop()
    for (const message of messages.map(JSON.parse)) waiting.get(message.id)?.(message.result)
  })

  return (method, params, sessionId) => new Promise(resolve => {
    const id = waiting.size + 1
    waiting.set(id, resolve)
    chromium.stdio[3].write(JSON.stringify({ id, method, params, sessionId }) + "\0")
  })
}

// This runs in the page. It stops the page's clock, which then moves only by `clock += 100`, so a
// slow machine sees and hears the same. It also finds a button by its name.
function takeControl() {
  window.clock = 1000
  performance.now = () => window.clock
  window.button = name => [...document.querySelectorAll("button")].find(it => (it.ariaLabel ?? it.innerText) === name)
}

// `prelude` runs in the tab before the page does.
async function openTab(send, url, prelude) {
  const { targetId } = await send("Target.createTarget", { url: "about:blank" })
  const { sessionId } = await send("Target.attachToTarget", { targetId, flatten: true })
  const tell = (method, params) => send(method, params, sessionId)
  const ask = async expression =>
    (await tell("Runtime.evaluate", { expression, returnByValue: true, awaitPromise: true }))?.result.value
  const press = async key => {
    for (const type of ["keyDown", "keyUp"]) {
      await tell("Input.dispatchKeyEvent", { type, key, text: key, code: `Key${key.toUpperCase()}` })
    }
  }
  const click = name => ask(`button("${name}").click()`)
  const until = async (what, isTrue) => {
    for (let tries = 0; tries < 300; tries++, await sleep(50)) if (await isTrue()) return
    assert.fail(`${what} didn't happen. The page says: ${await ask("document.body.innerText")}`)
  }

  await tell("Page.enable")
  await tell("Page.addScriptToEvaluateOnNewDocument", { source: `(${takeControl})(); ${prelude}` })
  await tell("Page.navigate", { url })
  return { tell, ask, press, click, until, close: () => send("Target.closeTarget", { targetId }) }
}

// Gives `use` a function that opens a tab at a path of the site.
export async function withChromium(extras, use) {
  const server = await serve(process.env.SITE, extras)
  const profile = mkdtempSync(join(tmpdir(), "bronze-pairs-"))
  const chromium = spawn(
    process.env.CHROME_PATH ?? "chromium",
    ["--headless", withMouse, "--no-sandbox", "--remote-debugging-pipe", `--user-data-dir=${profile}`],
    { stdio: ["ignore", "ignore", "ignore", "pipe", "pipe"], timeout: 180_000 },
  )
  const exited = new Promise(resolve => chromium.on("exit", resolve))
  const send = connect(chromium)
  const site = `http://127.0.0.1:${server.address().port}`

  try {
    const quit = exited.then(() => assert.fail("Chromium stopped early"))
    await Promise.race([use((path, prelude) => openTab(send, site + path, prelude)), quit])
  } finally {
    if (!chromium.killed) send("Browser.close")
    await exited
    server.close()
    rmSync(profile, { recursive: true, force: true, maxRetries: 5 })
  }
}
