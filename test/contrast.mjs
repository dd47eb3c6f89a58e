#!/usr/bin/env node
// Looks at the built page in the system's contrast colors, which a page test can't turn on.
import assert from "node:assert/strict"
import { runChecks } from "./support/chromium.mjs"

const [width, height] = [1600, 900]
const themes = ["light", "dark"]

// This runs in the page. It gives each pixel of a picture a lightness from 0 to 255, in base64.
async function lightnessOf(png) {
  const bitmap = await createImageBitmap(new Blob([Uint8Array.fromBase64(png)]))
  const context = new OffscreenCanvas(bitmap.width, bitmap.height).getContext("2d")
  context.drawImage(bitmap, 0, 0)
  const { data } = context.getImageData(0, 0, bitmap.width, bitmap.height)
  const lightness = at => 0.3 * data[at] + 0.59 * data[at + 1] + 0.11 * data[at + 2]
  return Uint8Array.from({ length: data.length / 4 }, (_, at) => lightness(4 * at)).toBase64()
}

async function openSong(openTab, song) {
  const tab = await openTab()
  await tab.send("Emulation.setDeviceMetricsOverride", { width, height, deviceScaleFactor: 1, mobile: false })
  await tab.load(song)
  await tab.until(`document.querySelectorAll("#pegs-1 .peg").length === ${song.indexOf(".")}`)
  return tab
}

// Returns the lightness at each point, in a contrast theme or else in ordinary colors.
async function look(tab, theme) {
  const features = [
    { name: "forced-colors", value: theme ? "active" : "none" },
    { name: "prefers-color-scheme", value: theme ?? "light" },
  ]

  await tab.send("Emulation.setEmulatedMedia", { features })
  await tab.run("new Promise(requestAnimationFrame)")
  await tab.until("document.getAnimations().length === 0")
  const { data } = await tab.send("Page.captureScreenshot")
  const pixels = Buffer.from(await tab.run(`(${lightnessOf})("${data}")`), "base64")
  return (x, y) => pixels[Math.floor(y) * width + Math.floor(x)]
}

// Each has its middle as x and y.
const boxes = (tab, selector) => tab.run(`
  [...document.querySelectorAll(${JSON.stringify(selector)})]
    .map(element => element.getBoundingClientRect().toJSON())
    .map(box => ({ ...box, x: box.x + box.width / 2, y: box.y + box.height / 2 }))
`)

const range = (from, to) => Array.from({ length: Math.floor(to - from) }, (_, at) => from + at)

// A difference in lightness that's plain to see.
const plain = 40

async function aSmallLayoutCanBeRead(openTab) {
  const tab = await openSong(openTab, "cba.ab.ab")
  for (const theme of themes) {
    const at = await look(tab, theme)
    const [pegs] = await boxes(tab, "#pegs-1")
    const ground = at(pegs.left + 10, pegs.top + 5)
    const isDrawn = (x, y) => Math.abs(at(x, y) - ground) > plain

    const [solid, dashed] = (await boxes(tab, ".gate"))
      .map(gate => range(gate.top + 8, gate.bottom - 8).map(y => isDrawn(gate.x, y)))
    assert.ok(solid.every(Boolean), `${theme}: the first gate has no solid line`)
    const dashes = dashed.filter((isOn, y) => isOn && !dashed[y - 1]).length
    assert.ok(dashes >= 5, `${theme}: the second gate isn't dashed`)

    for (const peg of await boxes(tab, "#peg-C1, #peg-C2")) {
      assert.ok(Math.abs(at(peg.x, peg.y) - at(peg.x + 6, peg.y)) > plain, `${theme}: no free peg`)
    }

    const [one, , three] = (await boxes(tab, "#bar-0 .glass")).map(it => at(it.x + 10, it.y + 2))
    assert.ok(one + plain < three, `${theme}: piece 1 isn't darker than piece 3`)

    const notes = await boxes(tab, ".note")
    const seen = notes.filter(note => range(note.left, note.right).some(x => isDrawn(x, note.y)))
    assert.equal(seen.length, 9, `${theme}: some notes can't be seen`)

    const [moved, refrain] = (await boxes(tab, ".legend .dot")).map(dot => at(dot.x, dot.y))
    assert.ok(Math.abs(moved - refrain) > plain, `${theme}: the legend's marks are the same`)
  }

  await tab.close()
}

// For each picture on the page, how far apart the lightest and darkest are in every small patch.
async function contrasts(tab, theme) {
  const at = await look(tab, theme)
  const found = new Map()
  for (const selector of [".lane-names", ".lanes", ".staff", ".legend li > *", ".verdict figure svg"]) {
    found.set(selector, (await boxes(tab, selector)).flatMap(box =>
      range(0, box.height - 2).flatMap(y => range(0, box.width - 2).map(x => {
        const patch = range(0, 9).map(n => at(box.left + x + n % 3, box.top + y + Math.floor(n / 3)))
        return Math.max(...patch) - Math.min(...patch)
      }))))
  }

  return found
}

// Between them, these have every shade, every kind of gate, a picked peg and the sea's tune.
const scenes = [
  ["hgecfadb.acbdegfh.aebfcgdh.abcdefgh.cedf.bedg.bcde.bc", "#peg-A4"],
  ["lkjihgfedcba.albk.cfgj..de", ".remedies > :last-child"],
  ["cdab.abcd.ab", ".defeat", ".play"],
]

async function whateverShowsInOrdinaryColorsStillShows(openTab) {
  for (const [song, ...buttons] of scenes) {
    const tab = await openSong(openTab, song)
    for (const button of buttons) await tab.click(button)
    const ordinary = await contrasts(tab)
    for (const theme of themes) {
      for (const [selector, patches] of await contrasts(tab, theme)) {
        const usual = ordinary.get(selector)
        assert.ok(usual.some(contrast => contrast > plain), `${selector} shows nothing`)
        const faded = usual.filter((contrast, at) => contrast > plain && !(patches[at] > contrast / 2))
        assert.equal(faded.length, 0, `${theme}: ${faded.length} patches of ${selector} fade on ${song}`)
      }
    }

    await tab.close()
  }
}

await runChecks(whateverShowsInOrdinaryColorsStillShows, aSmallLayoutCanBeRead)
