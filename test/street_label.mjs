#!/usr/bin/env node
// The map labels the street that's under the pointer, and is just as it was once the pointer leaves.
import assert from "node:assert/strict"
import { withTab } from "./support/chromium.mjs"

// This runs in the page. It moves the pointer to a point in the map's units, or off the map, and
// returns the words that are then painted, and the whole picture.
async function pointAt(point) {
  const canvas = document.querySelector("#marks"), pen = canvas.getContext("2d"), words = []
  pen.fillText = (text, ...place) => {
    words.push(text)
    CanvasRenderingContext2D.prototype.fillText.call(pen, text, ...place)
  }

  if (point) {
    const { left, top, width } = canvas.getBoundingClientRect(), scale = width / 1100
    const [clientX, clientY] = [left + point.x * scale, top + point.y * scale]
    canvas.dispatchEvent(new PointerEvent("pointermove", { clientX, clientY, bubbles: true }))
  } else {
    canvas.dispatchEvent(new PointerEvent("pointerleave"))
  }

  for (let frame = 0; frame < 3; frame++) await new Promise(requestAnimationFrame)
  return { words, picture: canvas.toDataURL() }
}

const herringQuay = { x: 472, y: 690 }

await withTab(async tab => {
  await tab.open({ seed: 2, order: "one_at_a_time" })
  const before = await tab.run(pointAt, null)
  const resting = await tab.run(pointAt, herringQuay)
  assert.equal(resting.words.at(-1), "Herring Quay · cobbles")
  assert.ok(resting.picture !== before.picture, "the street isn't marked")
  const after = await tab.run(pointAt, null)
  assert.ok(after.picture === before.picture, "the map isn't as it was")
})
