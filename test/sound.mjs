#!/usr/bin/env node
// Plays the built page in Chromium, and measures the samples that would reach the speakers. A page
// test can't do that, so this is a script, which `stet test --scripts` runs.
import assert from "node:assert/strict"
import { readFile } from "node:fs/promises"
import { after, test } from "node:test"
import { openChromium } from "./support/chromium.mjs"
import { Recording, sampleRate } from "./support/recording.mjs"

const audible = 0.02
const silent = 0.001

// The page starts each sound this many seconds after it's asked for.
const lead = 0.08

const preamble = await readFile(new URL("support/tape.js", import.meta.url), "utf8")
const chromium = await openChromium(process.env.SITE, preamble)
after(() => chromium.close())

const tape = (step, ...values) => chromium.evaluate(`tape.${step}(...${JSON.stringify(values)})`)
const wait = seconds => tape("wait", seconds)
const cut = (from, to) => tape("click", `#arrow-${from}-${to}`)
const pressRecord = title => tape("click", ".disc", title)

// Records a night with a friend, from its first sound. Whatever the steps are, it mustn't clip.
async function record(night, seconds, steps) {
  await chromium.visit(`/?night=${night}`)
  await tape("load", { seconds, sampleRate })
  await steps()
  const sound = new Recording(await tape("render"))
  assert.ok(sound.peak() < 1, `it clips, with a peak of ${sound.peak()}`)
  return sound
}

// Every fifth of a second has to be heard.
function assertAudible(sound, from, to) {
  for (let at = from; at + 0.2 <= to; at += 0.1) {
    const level = sound.level(at, at + 0.2)
    assert.ok(level > audible, `the level is only ${level} at ${at.toFixed(1)} s`)
  }
}

function assertSilent(sound, from, to) {
  const level = sound.level(from, to)
  assert.ok(level < silent, `the level is still ${level} after ${from} s`)
}

// A line has a MIDI pitch for each half beat on which a note starts, and `_` for the others.
const _ = null
const melody = [69, 88]
const bass = [43, 58]

function assertPlays(sound, { start, tempo }, range, line) {
  const halfBeat = 30 / tempo
  const heard = line.map((pitch, at) => {
    return pitch && sound.pitch(start + (at + 0.3) * halfBeat, start + (at + 1) * halfBeat, range)
  })

  assert.deepEqual(heard, line)
}

// These are all 19 songs, each under a night that has it.
const songs = {
  1: ["Cold Coffee", "Almost", "No Reply", "Confetti", "Top Down"],
  2: ["Monday", "Maybe", "Rain Again", "Payday", "Porch Light"],
  3: ["Last Train", "You Left", "Empty Chair", "Hallelujah", "Lucky Dime"],
  8: ["So-So", "Old Letters", "Cherry Pie", "First Kiss"],
}

for (const [night, titles] of Object.entries(songs)) {
  for (const title of titles) {
    test(`${title} can be heard, and then dies away`, async () => {
      const sound = await record(night, 4, async () => {
        await pressRecord(title)
        await wait(4)
      })

      assertAudible(sound, 0.1, 1.5)
      assertSilent(sound, 3.5, 4)
    })
  }
}

test("a happy phrase and a sad one each play their own tune, in time", async () => {
  const sound = await record(5, 4, async () => {
    await pressRecord("Cherry Pie")
    await wait(1.7)
    await pressRecord("Empty Chair")
    await wait(2.3)
  })

  const [happy, sad] = [{ start: lead, tempo: 144 }, { start: 1.7 + lead, tempo: 108 }]
  assertPlays(sound, happy, melody, [72, 72, 76, 79, _, 81, 79, _])
  assertPlays(sound, happy, bass, [48, _, 52, _, 55, _, 57, _])
  assertPlays(sound, sad, melody, [76, _, _, 72, 71, _, 69, _])
  assertPlays(sound, sad, bass, [45, _, _, _, _, _, 52, _])
})

test("a cut makes a short snip", async () => {
  const sound = await record(1, 2, async () => {
    await cut(0, 1)
    await wait(2)
  })

  assert.ok(sound.level(lead, lead + 0.2) > audible)
  assertSilent(sound, 1, 2)
})
