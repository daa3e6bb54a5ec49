#!/usr/bin/env node
// Plays the built page in Chromium, and listens to what its synthesizer sends to the speakers. The
// page tests use a fake speaker, so only this shows that the real one is wired up.
import assert from "node:assert/strict"
import { withChromium } from "./chromium.mjs"

// This runs on the audio thread, and passes on every block of the left channel.
function recorder() {
  registerProcessor("recorder", class extends AudioWorkletProcessor {
    process([[left]]) {
      if (left) this.port.postMessage(left)
      return true
    }
  })
}

// This runs in the page, and gives it `ear` once the synthesizer has started.
function tapTheSynthesizer() {
  const connect = AudioNode.prototype.connect
  AudioWorkletNode.prototype.connect = function (target) {
    if (target === this.context.destination) listenTo(this, this.context)
    return connect.call(this, target)
  }

  // Whatever else goes to the speakers is the room's echo.
  const echoes = []
  AudioNode.prototype.connect = function (target) {
    if (target === this.context.destination) echoes.push(this)
    return connect.call(this, target)
  }

  async function listenTo(synthesizer, context) {
    await context.audioWorklet.addModule("/recorder.js")
    const analyser = new AnalyserNode(context, { fftSize: 32768, smoothingTimeConstant: 0 })
    const tap = new AudioWorkletNode(context, "recorder", { numberOfOutputs: 0 })
    for (const node of [analyser, tap]) connect.call(synthesizer, node)

    const tape = [], inAMillisecond = context.sampleRate / 1000
    tap.port.onmessage = ({ data }) => tape.push(...data)

    let echoEnergy = 0
    const echoTap = new AudioWorkletNode(context, "recorder", { numberOfOutputs: 0 })
    const energy = samples => samples.reduce((sum, sample) => sum + sample * sample, 0)
    for (const echo of echoes) connect.call(echo, echoTap)
    echoTap.port.onmessage = ({ data }) => echoEnergy += energy(data)

    const length = () => Math.floor(tape.length / inAMillisecond)
    const between = (from, to) => tape.slice(Math.max(from, 0) * inAMillisecond, to * inAMillisecond)

    // Times are milliseconds on the tape.
    window.ear = {
      length,
      hold: () => new Promise(held => {
        context.addEventListener("statechange", () => held(), { once: true })
        context.suspend()
      }),
      loudness: () => Math.max(...between(length() - 180, length()).map(Math.abs)),

      // How loud the echo has been so far, as a share of the keys' own sound.
      echo: () => Math.sqrt(echoEnergy / energy(tape)),

      peakSince: from => between(from, length()).reduce((peak, sample) => Math.max(peak, Math.abs(sample)), 0),

      // The two pitches that were strongest in the last two thirds of a second.
      pitches() {
        const levels = new Float32Array(16384)
        analyser.getFloatFrequencyData(levels)
        const peaks = [...levels.keys()].filter(at => levels[at] > levels[at - 1] && levels[at] > levels[at + 1])
        const strongest = peaks.sort((a, b) => levels[b] - levels[a]).slice(0, 2).sort((a, b) => a - b)
        return strongest.map(at => at * context.sampleRate / 32768)
      },

      // How strongly this pitch sounded in the `span` before `end`.
      strength(pitch, span, end = length()) {
        const samples = between(end - span, end)
        let across = 0, up = 0
        samples.forEach((sample, at) => {
          const faded = sample * Math.sin(Math.PI * at / samples.length) ** 2
          across += faded * Math.cos(2 * Math.PI * pitch * at / context.sampleRate)
          up += faded * Math.sin(2 * Math.PI * pitch * at / context.sampleRate)
        })
        return 4 * Math.hypot(across, up) / samples.length
      },

      // When this pitch came in, which is when it first had half of its greatest strength.
      onset(pitch, from) {
        const levels = Array.from({ length: length() - from }, (_, at) => ear.strength(pitch, 20, from + at))
        const greatest = Math.max(...levels)
        return from + levels.findIndex(level => level > greatest / 2)
      },
    }
  }
}

// Each pair's bars lie on either side of these pitches, in hertz.
const centers = { gong: 108, 1: 432, 2: 466, 3: 512, 4: 644, 5: 688 }

// The usual figure's low part is 1 . 2 . 3 . 3 . and its high part is . 4 . 4 3 . 3 5.
async function begin(open, { shimmer, figure = "1-4-2-4-3-0-3-5", firstPress = "q" }) {
  const settings = `localStorage["bronze-pairs-settings"] = '{"shimmer":${shimmer}}'`
  const tab = await open(`/?figure=${figure}`, `(${tapTheSynthesizer})(); ${settings}`)
  const { ask, press, until } = tab
  await until("loading the synthesizer", () => ask("'ear' in window"))
  await press(firstPress)
  await until("starting the synthesizer", () => ask("ear.length() > 200"))

  return {
    ...tab,
    // The page sees the new time in the next frame.
    wait: time => ask(`clock += ${time}; new Promise(done => requestAnimationFrame(() => requestAnimationFrame(done)))`),
    retune: shimmer => ask(`{
      const slider = document.querySelector("[aria-label='Shimmer rate']")
      slider.value = ${shimmer}
      slider.dispatchEvent(new Event("input", { bubbles: true }))
    }`),
    hear: name => until(`hearing ${name}`, () => ask(`ear.strength(${centers[name]}, 100) > 0.02`)),
    hearBars: (low, high) => until(`hearing bars at ${low} and ${high}`, async () => {
      const [lower, upper] = await ask("ear.pitches()")
      return await ask("ear.loudness()") > 0.02 && Math.abs(lower - low) < 1.5 && Math.abs(upper - high) < 1.5
    }),

    // The browser holds the sound, as it does for a phone call, until the next press. This gives
    // the loudest sample in the half second after that.
    async whileHeld(play) {
      await ask("ear.hold()")
      await play()
      const from = await ask("ear.length()")
      await press("q")
      await until("the sound going on", () => ask(`ear.length() > ${from + 500}`))
      return ask(`ear.peakSince(${from})`)
    },

    // Left alone, a key would take over eight seconds to fall silent.
    async hearSilence() {
      const stopped = await ask("ear.length()")
      await until("silence", () => ask("ear.loudness() === 0"))
      assert.ok(await ask("ear.length()") - stopped < 4000, "the sound wasn't stopped")
    },
  }
}

const scenes = {
  async "your key sounds both of its bars, until you stop it"(open) {
    const page = await begin(open, { shimmer: 100 })
    await page.press("k")
    await page.hearBars(507, 517)
    await page.press("d")
    await page.hearSilence()
    assert.equal(await page.ask("document.querySelector('.no-sound') === null"), true)
    return page
  },

  async "a key that's ringing takes up a new rate, with no other stroke"(open) {
    const page = await begin(open, { shimmer: 20 })
    await page.press("l")
    await page.hear(4)
    await page.retune(100)
    await page.hearBars(639, 649)
    return page
  },

  async "your partner answers at the chosen rate, and stops each key at the next"(open) {
    const page = await begin(open, { shimmer: 100 })
    await page.click("The high part")
    for (const letter of "lf") await page.press(letter)
    await page.wait(500)
    await page.hearBars(461, 471)

    // On your third stroke, your partner goes from key 2 to key 3.
    for (const letter of "lfkd") {
      await page.wait(250)
      await page.press(letter)
    }

    await page.until("stopping key 2", () => page.ask(
      "ear.strength(507, 400) > 0.02 && ear.strength(461, 400) < 0.0001",
    ))
    return page
  },

  // A page test can't show this, since it draws a frame after each step.
  async "a note that falls due between two frames is sounded as you stop a key"(open) {
    const page = await begin(open, { shimmer: 20 })
    await page.press("h")
    await page.ask(`clock += 500; button("Stop key 1").click()`)
    await page.hear(4)
    return page
  },

  async "a stroke that's cued ahead waits for its time"(open) {
    const page = await begin(open, { shimmer: 20 })
    await page.click("The high part")
    await page.press("l")
    await page.hear(4)
    await page.press("f")
    await page.hearSilence()

    // You strike 30 ms before your partner's stroke is due, so the two are cued together.
    const from = await page.ask("ear.length()")
    await page.ask(`clock += 470; button("Strike key 4").click()`)
    for (const key of [4, 2]) await page.hear(key)
    const delay = await page.ask(`ear.onset(${centers[2]}, ${from}) - ear.onset(${centers[4]}, ${from})`)

    // A cue is played at the start of a block, which lasts up to 3 ms, and an onset is good to 2 ms.
    assert.ok(28 <= delay && delay <= 35, `your partner struck ${delay} ms after you`)
    return page
  },

  async "Listen sounds the gong and each note in turn, and Stop silences them"(open) {
    const page = await begin(open, { shimmer: 20, figure: "1-4-2-5-3-0" })
    await page.click("Listen")
    for (const pulse of [["gong", 1], [4], [2], [5], [3]]) {
      await page.wait(150)
      for (const name of pulse) await page.hear(name)
    }

    await page.click("Stop")
    await page.hearSilence()
    return page
  },

  async "a trial's clicks are heard and its partner plays on alone, until a hold-up"(open) {
    const page = await begin(open, { shimmer: 20, figure: "1-4-2-5-3-0" })
    await page.click("Start a trial")
    for (let click = 1; click <= 4; click++) {
      const from = await page.ask("ear.length()")
      for (const pulse of [1, 2]) await page.wait(500)
      await page.until(`click ${click}`, () => page.ask(`ear.peakSince(${from}) > 0.2`))
      await page.hearSilence()
      assert.ok(await page.ask(`ear.strength(1600, 10, ear.onset(1600, ${from})) > 0.02`), "that wasn't a click")
    }

    for (const pulse of [[], ["gong"], [4], [], [5]]) {
      await page.wait(500)
      for (const name of pulse) await page.hear(name)
    }

    await page.wait(601)
    await page.hearSilence()
    assert.match(await page.ask("document.querySelector('.coach').innerText"), /held up/)
    return page
  },

  async "a page that's held up drops a late stroke, but still stops a key"(open) {
    const page = await begin(open, { shimmer: 20 })
    await page.press("l")
    await page.hear(4)
    await page.ask(`{
      for (const label of ["Stop key 4", "Strike key 5"]) button(label).click()
      clock += 1000
    }`)
    await page.hearSilence()
    return page
  },

  async "the press that allows the sound is heard"(open) {
    const page = await begin(open, { shimmer: 20, firstPress: "l" })
    await page.hear(4)
    return page
  },

  async "whoever strikes while the sound is held is heard if it's back within 400 ms, and not after"(open) {
    const page = await begin(open, { shimmer: 20 })
    const strokes = {
      "your key": () => page.click("Strike key 4"),
      "your partner": () => page.click("Strike key 1").then(() => page.wait(500)),
      "a new note in the grid": async () => {
        for (const label of ["Stepping stones", "Key 5 on pulse 6"]) await page.click(label)
      },
    }

    for (const [name, strike] of Object.entries(strokes)) {
      for (const delay of [400, 399]) {
        const peak = await page.whileHeld(() => strike().then(() => page.wait(delay)))
        assert.ok(delay < 400 ? peak > 0.05 : peak === 0, `${name}, ${delay} ms ago, sounded at ${peak}`)
        await page.click("Start over")
        await page.hearSilence()
      }
    }

    return page
  },

  async "a stop and a new rate get through, however long the sound is held"(open) {
    const page = await begin(open, { shimmer: 20 })
    for (const letter of "kl") await page.press(letter)
    await page.hear(4)
    await page.whileHeld(async () => {
      await page.click("Stop key 3")
      await page.retune(100)
      await page.wait(1000)
    })

    await page.hearBars(639, 649)
    assert.ok(await page.ask("ear.strength(507, 400)") < 0.0001, "key 3 rang on")
    return page
  },

  async "what Listen played while the sound was held doesn't come out in one blast"(open) {
    const page = await begin(open, { shimmer: 20 })
    const peak = await page.whileHeld(async () => {
      await page.click("Listen")
      for (let pulse = 0; pulse < 64; pulse++) await page.wait(150)
    })

    // The last three pulses may still sound.
    assert.ok(peak < 0.75, `the sound came back at ${peak} of the greatest loudness`)
    return page
  },

  async "the room's echo is there, and far softer than the keys"(open) {
    const page = await begin(open, { shimmer: 60 })
    for (const letter of "hjkl") await page.press(letter)
    const from = await page.ask("ear.length()")
    await page.until("a second of sound", () => page.ask(`ear.length() > ${from + 1000}`))
    const share = await page.ask("ear.echo()")
    assert.ok(0.03 < share && share < 0.12, `the echo was ${share} as loud as the keys`)
    return page
  },

  // A page that isn't served over https has no audio thread.
  async "a browser that can't make the sound says so"(open) {
    const page = await open("/", "delete window.AudioWorkletNode")
    await page.until("the notice", () => page.ask("document.querySelector('.no-sound') !== null"))
    return page
  },
}

await withChromium({ "/recorder.js": `(${recorder})()` }, async open => {
  for (const [title, scene] of Object.entries(scenes)) {
    console.log(title)
    await (await scene(open)).close()
  }
})
