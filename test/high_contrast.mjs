#!/usr/bin/env node
// With forced colors, as a Windows contrast theme has them, a failure must never look legal.
import assert from "node:assert/strict"
import { withPage } from "./support/chromium.mjs"

// What's left of a tile's look without its colors.
const shape = ["font-weight", "font-style", "text-decoration-line", "border-top-style", "border-top-width"]

const standings = ["legal", "smallest", "failing", "not_permitted"]

function setTheme(page, forced, scheme) {
  const features = [
    { name: "forced-colors", value: forced },
    { name: "prefers-color-scheme", value: scheme },
    { name: "prefers-reduced-motion", value: "reduce" },
  ]

  return page.send("Emulation.setEmulatedMedia", { features })
}

function looksOf(page, selector, properties) {
  return page.run((selector, properties) => {
    for (const animation of document.getAnimations()) animation.finish()
    return [...document.querySelectorAll(selector)]
      .map(it => properties.map(name => getComputedStyle(it).getPropertyValue(name)).join(" "))
  }, selector, properties)
}

// The texts that have less contrast with what's drawn behind them than WCAG's 4.5 to 1.
async function faintTexts(page, selector) {
  const { data } = await page.send("Page.captureScreenshot")
  return page.run(async (selector, png) => {
    const picture = await createImageBitmap(new Blob([Uint8Array.from(atob(png), it => it.charCodeAt(0))]))
    const canvas = new OffscreenCanvas(picture.width, picture.height).getContext("2d")
    canvas.drawImage(picture, 0, 0)

    const linear = value => value <= 10 ? value / 3294 : ((value / 255 + 0.055) / 1.055) ** 2.4
    const light = color => {
      const [red, green, blue] = color.match(/[\d.]+/g).map(it => linear(Number(it)))
      return 0.2126 * red + 0.7152 * green + 0.0722 * blue + 0.05
    }

    const texts = [...document.querySelectorAll(selector)]
    if (texts.length === 0) throw new Error(`Nothing matches ${selector}.`)
    return texts.filter(text => {
      // What's behind the text is the commonest color in its box.
      const { x, y, width, height } = text.getBoundingClientRect()
      const pixels = canvas.getImageData(x, y, width, height).data
      const colors = Array.from({ length: pixels.length / 4 }, (_, i) => pixels.slice(4 * i, 4 * i + 3).join())
      const [behind] = [...Map.groupBy(colors, it => it).values()].sort((a, b) => b.length - a.length)[0]
      const ratio = light(getComputedStyle(text).fill) / light(behind)
      return Math.max(ratio, 1 / ratio) < 4.5
    }).map(text => text.textContent)
  }, selector, data)
}

async function checkMap(page) {
  const tiles = []
  for (const code of ["BCE", "BCD", "BCDE", "BF"]) {
    tiles.push(...await looksOf(page, `.tile[aria-label^="${code}:"]`, shape))
  }

  assert.equal(new Set(tiles).size, standings.length, `Two kinds of tile look alike: ${tiles}`)
  assert.deepEqual(await looksOf(page, ".legend .swatch", shape), tiles)
}

await withPage(async page => {
  await page.click('a[href="/?screen=sections"]')
  await page.click('a[href$="id=shooter"]')
  await page.click('[aria-label="Never with Camera mast"]')
  await page.click('a[href="/?screen=setups"]')
  await page.click('.tile[aria-label^="Base:"]')
  for (const scheme of ["light", "dark"]) {
    await setTheme(page, "active", scheme)
    assert.deepEqual(await faintTexts(page, ".dimension text"), [])
    await checkMap(page)
  }
})
