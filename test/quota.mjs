#!/usr/bin/env node
// Saves songs against the browser's real limit on storage. A page test's storage is either full or
// not, but here there can be room for one change and not for another.
import assert from "node:assert/strict"
import { runChecks } from "./support/chromium.mjs"

// This runs in the page. It fills the storage, but for this many characters.
function leaveRoom(characters) {
  let filler = ""
  localStorage.setItem("filler", filler)
  for (let size = 2 ** 23; size >= 1; size /= 2) {
    try {
      localStorage.setItem("filler", filler + "x".repeat(size))
      filler += "x".repeat(size)
    } catch {}
  }

  localStorage.setItem("filler", filler.slice(characters))
}

async function aSongThatDoesNotFitStopsNoOther(openTab) {
  const tab = await openTab()
  const makeRoom = characters => tab.run(`(${leaveRoom})(${characters})`)

  // No two of these songs have the same number of pieces.
  const change = async (song, ...pegs) => {
    await tab.run(`location.hash = "${song}"`)
    await tab.until(`document.querySelectorAll("#pegs-1 .peg").length === ${song.indexOf(".")}`)
    for (const peg of pegs) await tab.click(`#peg-${peg}`)
  }

  const expectStored = async (songs, { isWarned }) => {
    assert.deepEqual(await tab.run("JSON.parse(localStorage.shelf).songs"), songs)
    await tab.until(`(document.querySelector(".save-warning") !== null) === ${isWarned}`)
  }

  const long = ".abcd".repeat(22)
  await tab.load("")
  await change("cba.", "A1", "B1")
  await makeRoom(0)
  await change(`dcba.${long}`, "A1", "B1")
  await change("edcba.", "A1", "B1")
  await expectStored(["cba.ab"], { isWarned: true })

  // Removing a gate needs no room.
  await change("cba.ab", "A1")
  await expectStored(["cba."], { isWarned: true })

  await makeRoom(100)
  await change("cba.", "B1", "C1")
  await expectStored(["cba.bc", "edcba.ab"], { isWarned: true })

  await makeRoom(1000)
  await change("cba.bc", "B1")
  await expectStored(["cba.", `dcba.ab${long}`, "edcba.ab"], { isWarned: false })
}

await runChecks(aSongThatDoesNotFitStopsNoOther)
