#!/usr/bin/env node
// Plays the built page in Chromium, and listens to what its synthesizer sends to the speakers. The
// page tests use a fake speaker, so only this shows that the real one is wired up.
import assert from "node:assert/strict"
import { spawn } from "node:child_process"
import { mkdtempSync, readFileSync, rmSync } from "node:fs"
import { createServer } from "node:http"
import { tmpdir } from "node:os"
import { extname, join } from "node:path"
import { setTimeout as sleep } from "node:timers/promises"

const types = { ".html": "text/html", ".js": "text/javascript", ".css": "text/css" }

function serve(folder) {
  const server = createServer((request, response) => {
    const { pathname } = new URL(request.url, "http://site")
    const file = join(folder, pathname === "/" ? "index.html" : pathname)
    try {
      const body = readFileSync(file)
      response.writeHead(200, { "content-type": types[extname(file)] ?? "text/plain" }).end(body)
    } catch {
      response.writeHead(404).end()
    }
  })

  return new Promise(resolve => server.listen(0, "127.0.0.1", () => resolve(server)))
}

// Returns a function that sends a command of the DevTools protocol, and waits for its answer.
function connect(chromium) {
  const waiting = new Map()
  let unread = ""
  chromium.stdio[4].on("data", chunk => {
    const messages = (unread + chunk).split("\0")
    unread = messages.pop()
    for (const message of messages.map(JSON.parse)) waiting.get(message.id)?.(message.result)
  })

  return (method, params, sessionId) => new Promise(resolve => {
    const id = waiting.size + 1
    waiting.set(id, resolve)
    chromium.stdio[3].write(JSON.stringify({ id, method, params, sessionId }) + "\0")
  })
}

// This runs in the page. It gives `listen()`, which tells how loud the synthesizer is now and which
// two pitches were strongest in the last two thirds of a second.
function tapTheSynthesizer() {
  const connect = AudioNode.prototype.connect
  AudioWorkletNode.prototype.connect = function (target) {
    if (target === this.context.destination) {
      const analyser = new AnalyserNode(this.context, { fftSize: 32768, smoothingTimeConstant: 0 })
      connect.call(this, analyser)
      window.listen = () => {
        const samples = new Float32Array(32768), levels = new Float32Array(16384)
        analyser.getFloatTimeDomainData(samples)
        analyser.getFloatFrequencyData(levels)
        const peaks = [...levels.keys()].filter(at => levels[at] > levels[at - 1] && levels[at] > levels[at + 1])
        const strongest = peaks.sort((a, b) => levels[b] - levels[a]).slice(0, 2).sort((a, b) => a - b)
        return {
          loudness: Math.max(...samples.slice(-8192).map(Math.abs)),
          pitches: strongest.map(at => at * this.context.sampleRate / 32768),
        }
      }
    }

    return connect.call(this, target)
  }
}

async function play(send, address) {
  const { targetId } = await send("Target.createTarget", { url: "about:blank" })
  const { sessionId } = await send("Target.attachToTarget", { targetId, flatten: true })
  const tell = (method, params) => send(method, params, sessionId)
  const ask = async expression => (await tell("Runtime.evaluate", { expression, returnByValue: true }))?.result.value
  const press = async key => {
    for (const type of ["keyDown", "keyUp"]) {
      await tell("Input.dispatchKeyEvent", { type, key, text: key, code: `Key${key.toUpperCase()}` })
    }
  }
  const until = async (what, isTrue) => {
    for (let tries = 0; tries < 300; tries++, await sleep(50)) if (await isTrue()) return
    assert.fail(`${what} didn't happen. The page says: ${await ask("document.body.innerText")}`)
  }

  await tell("Page.enable")
  await tell("Page.addScriptToEvaluateOnNewDocument", {
    source: `(${tapTheSynthesizer})(); localStorage["bronze-pairs-settings"] = '{"shimmer":100}'`,
  })
  await tell("Page.navigate", { url: address })
  await until("drawing the keys", () => ask("document.querySelector('.key') !== null"))
  await press("q")
  await until("starting the synthesizer", () => ask("'listen' in window"))

  // The third key is at 512 Hz, so at this rate its bars are at 507 and 517.
  await press("k")
  await until("hearing both bars", async () => {
    const { loudness, pitches: [lower, upper] } = await ask("listen()")
    return loudness > 0.02 && Math.abs(lower - 507) < 1.5 && Math.abs(upper - 517) < 1.5
  })

  // Left alone, the key would take over eight seconds to fall silent.
  await press("d")
  const stopped = Date.now()
  await until("silence", async () => (await ask("listen()")).loudness === 0)
  assert.ok(Date.now() - stopped < 4000, "damping didn't stop the key")

  // A page that isn't served over https has no audio thread, and should say so.
  assert.equal(await ask("document.querySelector('.no-sound') === null"), true)
  await tell("Page.addScriptToEvaluateOnNewDocument", { source: "delete window.AudioWorkletNode" })
  await tell("Page.reload")
  await until("the notice", () => ask("document.querySelector('.no-sound') !== null"))
}

const server = await serve(process.env.SITE)
const profile = mkdtempSync(join(tmpdir(), "bronze-pairs-"))
const chromium = spawn(
  process.env.CHROME_PATH ?? "chromium",
  ["--headless", "--no-sandbox", "--remote-debugging-pipe", `--user-data-dir=${profile}`],
  { stdio: ["ignore", "ignore", "ignore", "pipe", "pipe"], timeout: 55_000 },
)
const exited = new Promise(resolve => chromium.on("exit", resolve))
const send = connect(chromium)

try {
  const quit = exited.then(() => assert.fail("Chromium stopped early"))
  await Promise.race([play(send, `http://127.0.0.1:${server.address().port}/`), quit])
  console.log("The built page sounds both bars of a pair, and stops them.")
} finally {
  if (!chromium.killed) send("Browser.close")
  await exited
  server.close()
  rmSync(profile, { recursive: true, force: true, maxRetries: 5 })
}
