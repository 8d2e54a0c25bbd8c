#!/usr/bin/env node
// Opens plans on the built page, with the browser's own mouse and keys. In a page test, both halves
// of a double click go to one element, and a key that's held doesn't press a button again.
import assert from "node:assert/strict"
import { after, test } from "node:test"
import { openChromium } from "./support/chromium.mjs"
import { stepsFor, withFriend } from "./support/steps.mjs"

const chromium = await openChromium(process.env.SITE, withFriend)
const { onEach, headline, boxes, click, play, doubleClick } = stepsFor(chromium)
after(() => chromium.close())

const desktop = { width: 1280, height: 800, deviceScaleFactor: 1, mobile: false }
await chromium.send("Emulation.setDeviceMetricsOverride", desktop)

async function holdEnter() {
  const enter = { key: "Enter", code: "Enter", windowsVirtualKeyCode: 13 }
  for (const autoRepeat of [false, true]) {
    const press = { ...enter, type: "keyDown", text: "\r", autoRepeat }
    await chromium.send("Input.dispatchKeyEvent", press)
    await headline()
  }

  await chromium.send("Input.dispatchKeyEvent", { ...enter, type: "keyUp" })
}

for (const [newcomer, game, endings] of [
  [".ending:not(:first-child)", ["/?night=10", [null, "0-1"], [2, 0]], 4],
  [".seat[aria-pressed=false]", ["/?night=1&side=misty", ["0-1", null], [2, 4, 2]], 1],
]) {
  test(`a double click on Show me why doesn't press the ${newcomer} that replaces it`, async () => {
    await play(...game)
    const [button] = await boxes("#why")
    const [x, y] = [button.x + button.width / 2, button.y + button.height / 2]
    await doubleClick(x, y)
    assert.equal(await headline(), `What if… ending 1 of ${endings}`)
    const isHit = box => box.left < x && x < box.right && box.top < y && y < box.bottom
    assert.ok((await boxes(newcomer)).some(isHit), "the second click missed, so it tested nothing")
  })
}

test("Enter acts just once on a plan's buttons, however long it's held", async () => {
  await play("/?night=10", [null, "0-1"], [2, 0])
  for (const [button, expected] of [
    ["#why", "What if… ending 1 of 4"],
    ["[aria-label='Next ending']", "What if… ending 2 of 4"],
    [".stepper .primary", "Misty wins"],
  ]) {
    await onEach(button, it => it.focus())
    await holdEnter()
    assert.equal(await headline(), expected)
  }
})

// No opening of any night or shuffle leads to more endings.
test("all 92 endings of the largest plan can be reached, with the board in view", async () => {
  await play("/?shuffle=72520", ["3-2", "9-6"], [1, 4, 7, 4])
  await click("#why")
  const listed = await onEach(".journey", it => it.textContent)
  assert.equal(new Set(listed).size, 92)
  for (const journey of listed) {
    assert.deepEqual(await onEach(".marquee .detail", it => it.textContent), [journey])
    await click("[aria-label='Next ending']")
  }

  await onEach(".ending:last-child input", it => it.focus())
  for (const box of await boxes(".board, .ending:last-child input")) {
    assert.ok(0 <= box.top && box.bottom <= desktop.height)
  }
})
