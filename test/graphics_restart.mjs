#!/usr/bin/env node
// When the browser restarts its graphics, it wipes every canvas and then says so. On every screen,
// each has to come back just as it was, with no press.
import assert from "node:assert/strict"
import { withTab } from "./support/chromium.mjs"

// This and the next run in the page.
async function press(label) {
  // A press just after another in the same place would be ignored, as half of a double click.
  await new Promise(done => setTimeout(done, 600))
  const buttons = [...document.querySelectorAll("dialog button"), ...document.querySelectorAll("button")]
  buttons.find(button => button.textContent.trim().startsWith(label)).click()
}

async function restartGraphics() {
  const settle = async () => {
    for (let frame = 0; frame < 3; frame++) await new Promise(requestAnimationFrame)
  }

  const canvases = () => [...document.querySelectorAll("canvas")]
  const pictures = () => canvases().map(canvas => canvas.toDataURL())
  await settle()
  const before = pictures()
  for (const canvas of canvases()) {
    canvas.dispatchEvent(new Event("contextlost", { cancelable: true }))
    canvas.getContext("2d").reset()
  }

  // The browser gives them back one at a time, so none may count on hearing of another.
  const wiped = pictures(), outcomes = []
  for (const [at, canvas] of canvases().entries()) {
    canvas.getContext("2d").reset()
    canvas.dispatchEvent(new Event("contextrestored"))
    await settle()
    const name = canvas.id || canvas.className || "sample"
    if (canvas.toDataURL() !== before[at]) outcomes.push(`${name} is lost`)
    else outcomes.push(before[at] === wiped[at] ? `${name} was empty` : name)
  }

  return outcomes
}

const map = ["town", "marks", "sample", "sample", "sample", "sample", "sample"]

// Every screen, with the presses that lead to it from the one above, and the pictures that it adds.
const screens = [
  [["Odile", "Kit & Dara"], []],
  [["Book 2 tiers", "Diary"], []],
  [["Paving", "Herring Quay"], []],
  [["Cart"], ["scene"]],
  [["Rivals"], []],
  [["Deliver!", "Skip ahead"], ["close-up"]],
  [["On to week 2", "How to play"], []],
  [["To the ovens!", "New game"], []],
]

await withTab(async tab => {
  await tab.open({ seed: 2 })
  for (const [labels, pictures] of screens) {
    for (const label of labels) await tab.run(press, label)
    assert.deepEqual(await tab.run(restartGraphics), [...map, ...pictures])
  }

  // There are no hearts beside the results.
  await tab.open({ seed: 2, moves: [{ book: ["opera", 2] }, ...Array(12).fill("end_week")] })
  assert.deepEqual(await tab.run(restartGraphics), [...map.with(1, "marks was empty"), "scene"])
})
