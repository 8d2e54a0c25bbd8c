#!/usr/bin/env node
// Opens plans on the built page, with the browser's own mouse and keys. In a page test, both halves
// of a double click go to one element, and a key that's held doesn't press a button again.
import assert from "node:assert/strict"
import { test } from "node:test"
import { largestPlan, lastNight } from "./support/games.mjs"
import { desktop, openPage } from "./support/page.mjs"

const { texts, boxes, focus, headline, click, play, resize, doubleClick, hold } = await openPage()
await resize(desktop)

const lostOnTheLastTurn = { address: "/?night=1&side=misty", cuts: ["0-1", null], picks: [2, 4, 2] }

for (const [newcomer, game, endings] of [
  [".ending:not(:first-child)", lastNight, 4],
  [".seat[aria-pressed=false]", lostOnTheLastTurn, 1],
]) {
  test(`a double click on Show me why doesn't press the ${newcomer} that replaces it`, async () => {
    await play(game)
    const { x, y } = await doubleClick("#why")
    assert.equal(await headline(), `What if… ending 1 of ${endings}`)
    const isHit = box => box.left < x && x < box.right && box.top < y && y < box.bottom
    assert.ok((await boxes(newcomer)).some(isHit), "the second click missed, so it tested nothing")
  })
}

test("Enter acts just once on a plan's buttons, however long it's held", async () => {
  await play(lastNight)
  for (const [button, expected] of [
    ["#why", "What if… ending 1 of 4"],
    ["[aria-label='Next ending']", "What if… ending 2 of 4"],
    [".stepper .primary", "Misty wins"],
  ]) {
    await focus(button)
    await hold("Enter", 2)
    assert.equal(await headline(), expected)
  }
})

test("all 92 endings of the largest plan can be reached, with the board in view", async () => {
  await play(largestPlan)
  await click("#why")
  const listed = await texts(".journey")
  assert.equal(new Set(listed).size, 92)
  for (const journey of listed) {
    assert.deepEqual(await texts(".marquee .detail"), [journey])
    await click("[aria-label='Next ending']")
  }

  await focus(".ending:last-child input")
  for (const box of await boxes(".board, .ending:last-child input")) {
    assert.ok(0 <= box.top && box.bottom <= desktop.height)
  }
})
