#!/usr/bin/env node
// What you need most in high contrast. slow/contrast.mjs looks at everything else.
import assert from "node:assert/strict"
import { least, lookAt } from "./eyes.mjs"

// Each sight is a selector, how many it has to match, and any class that has to stand out on them.
async function faintAmong(page, sights) {
  const faint = []
  for (const theme of ["dark", "light"]) {
    await page.show(theme)
    for (const [selector, count, mark] of sights) {
      const all = `document.querySelectorAll(${JSON.stringify(selector)})`
      assert.equal(await page.ask(`${all}.length`), count, selector)
      for (let at = 0; at < count; at++) {
        if (await page.contrast(`${all}[${at}]`, mark) < least.contrast) faint.push(`${theme}: ${selector} ${mark ?? ""}`)
      }
    }
  }

  return [...new Set(faint)]
}

await lookAt({
  async "the keys, the chosen name, the legend and a flagged figure's pulses can be seen"(page) {
    await page.press("h")
    await page.pass(1000)
    await page.press("j")
    const faint = await faintAmong(page, [
      [".bar", 10],
      [".damps", 5],
      ["#key-3", 1, "next"],
      ["#key-1", 1, "to-stop"],
      [".choice[aria-pressed=true] b", 1],
      ["[aria-labelledby=legend] .dot", 6],
    ])

    await page.pass(1000)
    faint.push(...await faintAmong(page, [["#key-1", 1, "left-ringing"]]))
    await page.click("The knot")
    faint.push(...await faintAmong(page, [3, 4, 5].map(pulse => [`.column:has(#cell-${pulse - 1}-1)`, 1, "at-fault"])))
    return faint
  },
})
