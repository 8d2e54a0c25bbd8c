#!/usr/bin/env node
// The jukebox's buttons replace each other, so this double clicks them on the built page. In a page
// test, both halves of a double click go to one element.
import assert from "node:assert/strict"
import { test } from "node:test"
import { lastNight } from "./support/games.mjs"
import { desktop, openPage } from "./support/page.mjs"

const page = await openPage()
const { evaluate, texts, headline, turns, pressButton, pressRecord, play, doubleClick } = page
await page.resize(desktop)

const billing = async () => (await texts(".billing"))[0]

test("on the last night, a double click steps twice, but goes back or deals just once", async () => {
  await play(lastNight)
  assert.deepEqual(await texts(".tray button"), ["Pause medley", "Deal a new jukebox"])
  await pressButton("Show me why")
  await doubleClick("[aria-label='Next ending']")
  assert.equal(await headline(), "What if… ending 3 of 4")

  await doubleClick(".stepper .primary")
  assert.deepEqual([await headline(), await turns()], ["Misty wins", 4])
  assert.deepEqual(await texts(".tray button"), ["Pause medley", "Deal a new jukebox"])

  await doubleClick(".tray .primary")
  const [, number] = (await billing()).match(/^Shuffle no\. (\d+)$/)
  assert.equal(await turns(), 0)
  assert.equal(await evaluate("location.search"), `?shuffle=${number}&side=sunny`)
})

test("on the first night, a double click picks, pauses or moves on just once", async () => {
  await play({ address: "/?night=1", cuts: [null, null] })
  await doubleClick(".strip:last-child")
  assert.deepEqual((await texts(".deed")).slice(2), ["Misty picked No Reply"])

  for (const title of ["Top Down", "No Reply"]) await pressRecord(title)
  await doubleClick(".tray button:first-child")
  assert.deepEqual(await texts(".tray button"), ["Play medley", "Next night"])

  await doubleClick(".tray .primary")
  assert.deepEqual([await billing(), await turns()], ["Night 2 · Happy Hour", 0])
})
