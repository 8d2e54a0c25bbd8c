#!/usr/bin/env node
// A hint scrolls the board under the finger, so this presses one spot twice on the built page. In a
// page test, both halves of a double tap go to one element.
import assert from "node:assert/strict"
import { test } from "node:test"
import { setTimeout as sleep } from "node:timers/promises"
import { openPage } from "./support/page.mjs"

const { send, onEach, turns, click, play, resize, doubleClickAt } = await openPage()

await send("Emulation.setTouchEmulationEnabled", { enabled: true })

// The taps don't wait for the page, which on a busy machine would make them two single ones.
async function doubleTapAt({ x, y }) {
  const touch = async (type, touchPoints, ms) => {
    await sleep(ms)
    await send("Input.dispatchTouchEvent", { type, touchPoints })
  }

  const tap = ms => [touch("touchStart", [{ x, y }], ms), touch("touchEnd", [], ms + 30)]
  await Promise.all([...tap(0), ...tap(130)])
}

const hint = ".controls button:first-child"

// Once a hint has scrolled the page, this finds a spot that would make a move, and scrolls down
// until Hint is there instead.
function coverAMove(button) {
  const { left, right, top, height } = button.getBoundingClientRect()
  for (let y = Math.min(top, innerHeight) - height; y > 0; y -= 5) {
    for (let x = left + 3; x < right - 2; x += 3) {
      if (!document.elementFromPoint(x, y).closest(".cuttable, .choice, .tray button")) continue
      scrollBy(0, top + height / 2 - y)
      if (!button.contains(document.elementFromPoint(x, y))) throw new Error("Hint isn't there")
      return { x, y }
    }
  }

  throw new Error("no move comes under Hint, so this would test nothing")
}

for (const [width, height] of [[390, 844], [390, 664], [320, 568], [844, 390]]) {
  for (const [name, pressTwice] of [["tap", doubleTapAt], ["click", doubleClickAt]]) {
    test(`at ${width} × ${height}, a double ${name} on Hint makes no move`, async () => {
      await resize({ width, height, isPhone: true })
      for (const cuts of [[], [null, null]]) {
        await play({ address: "/?night=10", cuts })
        await onEach(hint, it => it.scrollIntoView())
        await click(hint)
        const [spot] = await onEach(hint, coverAMove)
        await pressTwice(spot)
        assert.equal(await turns(), cuts.length)
      }
    })
  }
}
