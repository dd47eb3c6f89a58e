#!/usr/bin/env node
// Clicks a gate's end with each button of a mouse. A page test can't press the middle one.
import assert from "node:assert/strict"
import { runChecks } from "./support/chromium.mjs"

async function onlyTheLeftButtonPicks(openTab) {
  const tab = await openTab()
  await tab.load("dcba.ab")
  await tab.until(`document.querySelectorAll("#pegs-1 .peg").length === 4`)
  const box = await tab.run(`
    document.querySelector("#peg-A1").scrollIntoView({ block: "center" })
    document.querySelector("#peg-A1").getBoundingClientRect().toJSON()
  `)

  for (const [button, gatesLeft] of [["right", 1], ["middle", 1], ["left", 0]]) {
    for (const type of ["mousePressed", "mouseReleased"]) {
      const click = { type, button, clickCount: 1, x: box.x + 20, y: box.y + 20 }
      await tab.send("Input.dispatchMouseEvent", click)
    }

    assert.equal(await tab.run(`document.querySelectorAll(".gate").length`), gatesLeft, button)
  }
}

await runChecks(onlyTheLeftButtonPicks)
