#!/usr/bin/env node
// Listens to what the built page plays aloud, and writes down the notes that it hears.
//
// A page test can't reach the loudspeaker, so this drives Chromium itself. The page's own player,
// speaker and synthesizer all run. Only the audio device and the passing of time are stand-ins, so
// that a busy machine hears the same as an idle one.
import assert from "node:assert/strict"
import { runChecks } from "./support/chromium.mjs"

const sampleRate = 22_050
const beat = 0.5

// This runs in the page, before the page's own script. As in a browser, the device starts asleep,
// its clock stands still while it sleeps, and a tone that's already late is lost.
function fakeDevice(sampleRate) {
  window.AudioContext = class extends OfflineAudioContext {
    #played = 0
    #wokeAt = null

    constructor() {
      super(1, 20 * sampleRate, sampleRate)
      window.device = this
    }

    get state() { return this.#wokeAt === null ? "suspended" : "running" }
    get currentTime() {
      return this.#played + (this.#wokeAt === null ? 0 : (performance.now() - this.#wokeAt) / 1000)
    }

    async resume() { this.#wokeAt ??= performance.now() }
    sleep() { [this.#played, this.#wokeAt] = [this.currentTime, null] }
  }

  const start = OscillatorNode.prototype.start
  OscillatorNode.prototype.start = function (time) {
    if (this.context.state === "running" && time >= this.context.currentTime) start.call(this, time)
    else start.call(this, 1000)
  }
}

// Opens a song at the slowest tempo, takes some steps, and returns all the sound that it made.
async function record(openTab, song, steps) {
  const { send, run, next, click, load, close } = await openTab()
  const wait = seconds => Promise.all([
    next("Emulation.virtualTimeBudgetExpired"),
    send("Emulation.setVirtualTimePolicy", { policy: "advance", budget: seconds * 1000 }),
  ])

  await send("Page.addScriptToEvaluateOnNewDocument", { source: `(${fakeDevice})(${sampleRate})` })
  await load(song)
  await wait(5)
  await run(`{
    const tempo = document.querySelector("input[type=range]")
    tempo.value = ${30 / beat}
    tempo.dispatchEvent(new Event("input", { bubbles: true }))
  }`)

  await steps({ click, run, wait })

  // Nothing is rendered while time stands still.
  await send("Emulation.setVirtualTimePolicy", { policy: "advance" })
  const samples = await run("device.startRendering().then(sound => [...sound.getChannelData(0)])")
  await close()
  return samples
}

// The amplitude of one frequency, over some seconds from a moment.
function strength(samples, frequency, from, seconds) {
  const first = Math.round(from * sampleRate), size = Math.round(seconds * sampleRate)
  let real = 0, imaginary = 0
  for (let at = 0; at < size; at++) {
    const sample = (samples[first + at] ?? 0) * (1 - Math.cos(2 * Math.PI * at / size))
    real += sample * Math.cos(2 * Math.PI * frequency * at / sampleRate)
    imaginary += sample * Math.sin(2 * Math.PI * frequency * at / sampleRate)
  }

  return 2 * Math.hypot(real, imaginary) / size
}

// The pieces 1 to 4 are G, A, B and C.
const pitches = [392.0, 440.0, 493.9, 523.3]

// As in the page tests, a click is an x and the refrain is in brackets. Silence is a dash.
function noteAt(samples, time, lane) {
  const levels = pitches.map(pitch => strength(samples, pitch, time + 0.03, 0.2))
  const piece = levels.indexOf(Math.max(...levels))
  const overtone = strength(samples, pitches[piece] * 2.76, time + 0.03, 0.1)
  const click = strength(samples, (1300 + 70 * lane) * 2.83, time, 0.012)
  if (levels[piece] < 0.03) return "-"

  // Only struck glass has this overtone, and only a pebble has the other.
  const note = overtone > 0.0025 ? `${piece + 1}` : `(${piece + 1})`
  return click > 0.005 ? `${note} x` : note
}

const firstSound = samples => samples.findIndex(sample => Math.abs(sample) > 0.001) / sampleRate

// A bar of four pieces lasts six beats.
function barsIn(samples, count) {
  const start = firstSound(samples)
  return Array.from({ length: count }, (_, bar) =>
    pitches.map((_, lane) => noteAt(samples, start + (bar * 6 + lane) * beat, lane)).join(" "))
}

async function playsEachBar(openTab) {
  const samples = await record(openTab, "dbac.ac.cd", async page => {
    await page.click(".play")
    await page.wait(15)
  })

  assert.deepEqual(barsIn(samples, 3), ["4 2 1 3", "1 x (2) 4 (3)", "(1) (2) 3 x 4"])
  assert.ok(samples.every(sample => Math.abs(sample) < 1), "the sound is clipped")
}

async function playsTheSeasTune(openTab) {
  const samples = await record(openTab, "cdab.abcd", async page => {
    await page.click(".defeat")
    await page.wait(12)
  })

  assert.deepEqual(barsIn(samples, 2), ["1 4 1 4", "(1) (4) (1) (4)"])
}

async function isSilentWhenMuted(openTab) {
  const samples = await record(openTab, "dbac.ac.cd", async page => {
    await page.click("[aria-label=Mute]")
    await page.click(".play")
    await page.wait(15)
  })

  assert.ok(samples.every(sample => sample === 0), "a muted song made a sound")
}

// The sleep leaves the device's clock a minute behind the page's.
async function ringsAfterTheDeviceSleeps(openTab) {
  const samples = await record(openTab, "dbac.ac.cd", async page => {
    await page.click("#bar-1 li:nth-child(2) .glass")
    await page.wait(3)
    await page.run("device.sleep()")
    await page.wait(60)
    await page.click("#bar-1 li:nth-child(3) .glass")
    await page.wait(3)
  })

  assert.deepEqual([0, 3].map(time => noteAt(samples, firstSound(samples) + time, 0)), ["2", "4"])
}

await runChecks(playsEachBar, playsTheSeasTune, isSilentWhenMuted, ringsAfterTheDeviceSleeps)
