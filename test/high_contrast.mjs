#!/usr/bin/env node
// With forced colors, as a Windows contrast theme has them, a failure must never look legal.
import assert from "node:assert/strict"
import { withPage } from "./support/chromium.mjs"

// What's left of a tile's look without its colors.
const shape = ["font-weight", "font-style", "text-decoration-line", "border-top-style", "border-top-width"]
const paint = ["color", "background-color", "fill"]

// Everything that says by its look what its own text doesn't.
const marks = [".tile", ".swatch", ".socket", ".choice", ".switch", ".mount rect", ".dimension text"]
const standings = ["legal", "smallest", "failing", "not_permitted"]

function setTheme(page, forced, scheme) {
  const features = [
    { name: "forced-colors", value: forced },
    { name: "prefers-color-scheme", value: scheme },
    { name: "prefers-reduced-motion", value: "reduce" },
  ]

  return page.send("Emulation.setEmulatedMedia", { features })
}

function looksOf(page, selector, properties) {
  return page.run((selector, properties) => {
    for (const animation of document.getAnimations()) animation.finish()
    return [...document.querySelectorAll(selector)]
      .map(it => properties.map(name => getComputedStyle(it).getPropertyValue(name)).join(" "))
  }, selector, properties)
}

// The texts that have less contrast with what's drawn behind them than WCAG's 4.5 to 1.
async function faintTexts(page, selector) {
  const { data } = await page.send("Page.captureScreenshot")
  return page.run(async (selector, png) => {
    const picture = await createImageBitmap(new Blob([Uint8Array.from(atob(png), it => it.charCodeAt(0))]))
    const canvas = new OffscreenCanvas(picture.width, picture.height).getContext("2d")
    canvas.drawImage(picture, 0, 0)

    const linear = value => value <= 10 ? value / 3294 : ((value / 255 + 0.055) / 1.055) ** 2.4
    const light = color => {
      const [red, green, blue] = color.match(/[\d.]+/g).map(it => linear(Number(it)))
      return 0.2126 * red + 0.7152 * green + 0.0722 * blue + 0.05
    }

    const texts = [...document.querySelectorAll(selector)]
    if (texts.length === 0) throw new Error(`Nothing matches ${selector}.`)
    return texts.filter(text => {
      // What's behind the text is the commonest color in its box.
      const { x, y, width, height } = text.getBoundingClientRect()
      const pixels = canvas.getImageData(x, y, width, height).data
      const colors = Array.from({ length: pixels.length / 4 }, (_, i) => pixels.slice(4 * i, 4 * i + 3).join())
      const [behind] = [...Map.groupBy(colors, it => it).values()].sort((a, b) => b.length - a.length)[0]
      const ratio = light(getComputedStyle(text).fill) / light(behind)
      return Math.max(ratio, 1 / ratio) < 4.5
    }).map(text => text.textContent)
  }, selector, data)
}

// Each kind of tile has a shape of its own, on the bench or off it, and the legend shows that shape.
async function checkMap(page) {
  const shapes = new Set()
  for (const standing of standings) {
    const tile = `.tile[data-standing=${standing}]`
    const [swatch] = await looksOf(page, `.legend [data-standing=${standing}]`, shape)
    await page.click(tile)
    await page.waitFor(`${tile}[aria-pressed=true]`)
    assert.deepEqual([...new Set(await looksOf(page, tile, shape))], [swatch], `${standing} isn't as the legend has it`)
    shapes.add(swatch)
  }

  assert.equal(shapes.size, standings.length, `Two kinds of tile look alike: ${[...shapes]}`)
}

// Two marks that look different in the page's own colors also do when colors are forced.
async function lostDistinctions(page, scheme) {
  const lost = []
  for (const selector of marks) {
    await setTheme(page, "none", scheme)
    const usual = await looksOf(page, selector, [...shape, ...paint])
    await setTheme(page, "active", scheme)
    const forced = await looksOf(page, selector, [...shape, ...paint])
    if (forced.some((look, i) => usual[forced.indexOf(look)] !== usual[i])) lost.push(selector)
  }

  return lost
}

async function checkScreen(page, screen) {
  for (const scheme of ["light", "dark"]) {
    assert.deepEqual(await lostDistinctions(page, scheme), [], `Marks look alike on ${screen}, in ${scheme}`)
    for (const forced of ["active", "none"]) {
      await setTheme(page, forced, scheme)
      assert.deepEqual(await faintTexts(page, ".dimension text, .caption"), [], `Faint text on ${screen}, in ${scheme}`)
    }
  }
}

await withPage(async page => {
  await page.click('a[href="/?screen=sections"]')
  await page.click('a[href$="id=shooter"]')
  await page.click('[aria-label="Never with Camera mast"]')
  await checkScreen(page, "a section")

  // ACD is too long, and has two attachments on one mount and on one port.
  await page.click('a[href="/?screen=setups"]')
  for (const code of ["ACD", "Base"]) {
    await page.click(`.tile[aria-label^="${code}:"]`)
    await page.waitFor(`.tile[aria-label^="${code}:"][aria-pressed=true]`)
    await checkScreen(page, `the bench with ${code}`)
  }

  for (const forced of ["active", "none"]) {
    for (const scheme of ["light", "dark"]) {
      await setTheme(page, forced, scheme)
      await checkMap(page)
    }
  }
})
