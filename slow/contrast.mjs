#!/usr/bin/env node
// Checks that all that the page usually shows can be made out in high contrast. It finds what to look
// at by itself, so a new mark is covered too. It takes about two minutes:
//
//     stet build && SITE=site/tmp/site slow/contrast.mjs
import assert from "node:assert/strict"
import { least, lookAt } from "../test/eyes.mjs"

// These tell you nothing, so they may be faint or left out.
const scenery = ".instrument, .lane, .pulse:not(.gong), .glow, .past, .segmented"

// These classes only color what its shape or its words tell you anyway.
const tints = ["you", "partner", "no-loop", "zero"]

// This runs in the page. It finds an element of each kind, and one in each state. It leaves out the
// river's ends, where things fade away or are cropped.
function survey(scenery, tints) {
  const water = document.querySelector(".water")?.getBoundingClientRect()
  const nameOf = element => [element.localName, ...element.classList].join(".") + (element.ariaPressed === "true" ? ":on" : "")
  const found = new Map()
  window.elements = [...document.querySelectorAll("main *")]
  for (const [at, element] of elements.entries()) {
    const { top, bottom, width, height } = element.getBoundingClientRect()
    const isCropped = element.closest(".river") && (bottom < water.top + water.height / 4 || top > water.bottom - 20)
    if (width + height === 0 || isCropped || element.closest(".glyph > *")) continue

    const kind = [element.parentElement, element].map(nameOf).join(" > ")

    // The first class says what an element is, unless others like it have none.
    const hasBareSibling = element.parentElement.querySelector(`:scope > ${element.localName}:not([class]:not([class=""]))`)
    const states = [...element.classList].slice(hasBareSibling ? 0 : 1).concat(element.ariaPressed === "true" ? ["aria-pressed"] : [])
    const hasWords = [...element.childNodes].some(node => node.nodeType === Node.TEXT_NODE && node.data.trim())
    const isPainted = hasWords || element.classList.length > 0 || element.children.length === 0
    if (isPainted && !element.matches(scenery)) found.set(kind, [at])
    for (const state of states) if (!tints.includes(state)) found.set(`${nameOf(element)} is ${state}`, [at, state])
  }

  return [...found]
}

const surveyed = new Set()

// Whatever can be seen in the usual look has to be plain in both themes.
async function faintOn(page) {
  const sights = (await page.ask(`(${survey})("${scenery}", ${JSON.stringify(tints)})`)).filter(([kind]) => !surveyed.has(kind))
  for (const [kind] of sights) surveyed.add(kind)

  await page.show("usual")
  const seen = []
  for (const [kind, [at, mark]] of sights) {
    if (await page.contrast(`elements[${at}]`, mark) > 1.1) seen.push([kind, at, mark])
  }

  const faint = []
  for (const theme of ["dark", "light"]) {
    await page.show(theme)
    for (const [kind, at, mark] of seen) {
      const contrast = await page.contrast(`elements[${at}]`, mark)
      if (contrast < least.contrast) faint.push(`${theme}: ${kind}, at ${contrast.toFixed(1)} to 1`)
    }
  }

  return faint
}

await lookAt({
  async "all that an untidy duet shows can be seen"(page) {
    await page.click("Key 5 on pulse 8")
    for (const letter of "hl") {
      await page.press(letter)
      await page.pass(1000)
    }

    return faintOn(page)
  },

  async "so can a loop, and its trial from the count-in to the report"(page) {
    await page.ask(`{
      const menu = document.querySelector("[aria-label='Last pulse']")
      menu.value = "6"
      menu.dispatchEvent(new Event("change", { bubbles: true }))
    }`)
    for (const label of ["Loop", "Start a trial"]) await page.click(label)
    const faint = []
    for (const [time, letter] of [[2000, "k"], [3000, "h"], [1200, "j"], [11_000, "a"]]) {
      await page.pass(time)
      await page.press(letter)
      await page.pass(200)
      faint.push(...await faintOn(page))
    }

    assert.ok(await page.ask("document.querySelector('.report .weakest') !== null"))
    return faint
  },

  async "so can a flagged figure, and the notice of a removal"(page) {
    for (const label of ["One pulse more", "Remove your figure 1", "The knot"]) await page.click(label)
    return faintOn(page)
  },
})
