// Looks at the built page with forced colors, which a page test can't switch on. A thing can be
// made out if taking it away changes enough pixels by a contrast of 3 to 1.
import assert from "node:assert/strict"
import { withChromium } from "./chromium.mjs"

// This runs in the page.
function addHelpers() {
  window.settle = async () => {
    for (let frames = 0; frames < 2; frames++) await new Promise(requestAnimationFrame)
    for (const animation of document.getAnimations()) animation.finish()
  }

  // A longer step would be a hold-up.
  window.pass = async time => {
    for (const end = clock + time; clock < end; await new Promise(requestAnimationFrame)) clock += 100
  }

  // Takes away a class or an attribute, or else just what the element itself draws. Returns its box.
  window.takeAway = (element, mark) => {
    const { x, y, width, height } = element.getBoundingClientRect()
    const touched = [element, ...element.children]
    const [classes, value] = [element.getAttribute("class"), mark && element.getAttribute(mark)]
    window.putBack = () => {
      for (const each of touched) each.style.visibility = ""
      if (value) element.setAttribute(mark, value)
      else if (mark) element.setAttribute("class", classes)
    }

    if (value) element.removeAttribute(mark)
    else if (mark) element.classList.remove(mark)
    else for (const each of touched) each.style.visibility = each === element ? "hidden" : "visible"
    return { x: x - 6, y: y - 6, width: width + 12, height: height + 12 }
  }

  const linear = Array.from({ length: 256 }, (_, level) =>
    level < 11 ? level / 3294.6 : ((level / 255 + 0.055) / 1.055) ** 2.4)

  // The greatest contrast that at least `area` pixels have between the two pictures.
  window.contrastOf = async (pictures, area) => {
    const [before, after] = await Promise.all(pictures.map(async png => {
      const image = await createImageBitmap(new Blob([Uint8Array.from(atob(png), byte => byte.charCodeAt(0))]))
      const context = new OffscreenCanvas(image.width, image.height).getContext("2d")
      context.drawImage(image, 0, 0)
      return context.getImageData(0, 0, image.width, image.height).data
    }))

    const light = (pixels, at) =>
      0.05 + 0.2126 * linear[pixels[at]] + 0.7152 * linear[pixels[at + 1]] + 0.0722 * linear[pixels[at + 2]]
    const ratios = Float32Array.from({ length: before.length / 4 }, (_, pixel) => {
      const ratio = light(before, 4 * pixel) / light(after, 4 * pixel)
      return Math.max(ratio, 1 / ratio)
    })
    return ratios.sort().at(-area)
  }
}

export const least = { contrast: 3, area: 8 }
const [width, height] = [1366, 1200]

async function begin(open) {
  const page = await open("/", `(${addHelpers})()`)
  await page.tell("Emulation.setDeviceMetricsOverride", { width, height, deviceScaleFactor: 1, mobile: false })
  await page.until("the keys", () => page.ask("document.querySelector('.key') !== null"))

  const picture = async ({ x, y, ...size }) => {
    const [left, top] = [Math.max(Math.floor(x), 0), Math.max(Math.floor(y), 0)]
    const clip = { x: left, y: top, width: Math.min(size.width, width - left), height: Math.min(size.height, height - top), scale: 1 }
    return (await page.tell("Page.captureScreenshot", { clip, optimizeForSpeed: true })).data
  }

  return {
    ...page,
    pass: time => page.ask(`pass(${time})`),

    // The theme is "dark", "light" or "usual".
    async show(theme) {
      const forced = theme === "usual" ? {} : { "forced-colors": "active", "prefers-color-scheme": theme }
      const features = Object.entries({ "prefers-reduced-motion": "reduce", ...forced })
      await page.tell("Emulation.setEmulatedMedia", { features: features.map(([name, value]) => ({ name, value })) })
      await page.ask("settle()")
    },

    // `element` is an expression for the page.
    async contrast(element, mark) {
      const box = await page.ask(`takeAway(${element}, ${JSON.stringify(mark)})`)
      assert.ok(box, `there's no ${element}`)
      await page.ask("settle()")
      const without = await picture(box)
      await page.ask("putBack(), settle()")
      return page.ask(`contrastOf(${JSON.stringify([await picture(box), without])}, ${least.area})`)
    },
  }
}

// Each scene is given a new page, and returns what can't be made out on it.
export async function lookAt(scenes) {
  const faint = []
  for (const [title, scene] of Object.entries(scenes)) {
    console.log(title)
    await withChromium({}, async open => faint.push(...await scene(await begin(open))))
  }

  assert.ok(faint.length === 0, `these can't be made out:\n${faint.join("\n")}`)
}
