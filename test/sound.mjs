#!/usr/bin/env node
// Plays the built page in Chromium, and measures the samples that would reach the speakers. A page
// test can't do that, so this is a script, which `stet test --scripts` runs.
import assert from "node:assert/strict"
import { test } from "node:test"
import {
  _, assertAudible, assertPlays, assertSilent, audible, bass, melody, page, record, tape, wait,
} from "./support/studio.mjs"

const { cut, pressButton, pressRecord } = page

// The page starts each sound this many seconds after it's asked for.
const lead = 0.08

// These are all 19 songs, each under a night that has it.
const songs = {
  1: ["Cold Coffee", "Almost", "No Reply", "Confetti", "Top Down"],
  2: ["Monday", "Maybe", "Rain Again", "Payday", "Porch Light"],
  3: ["Last Train", "You Left", "Empty Chair", "Hallelujah", "Lucky Dime"],
  8: ["So-So", "Old Letters", "Cherry Pie", "First Kiss"],
}

for (const [night, titles] of Object.entries(songs)) {
  for (const title of titles) {
    test(`${title} can be heard, and then dies away`, async () => {
      const sound = await record(night, 4, async () => {
        await pressRecord(title)
        await wait(4)
      })

      assertAudible(sound, 0.1, 1.5)
      assertSilent(sound, 3.5, 4)
    })
  }
}

test("a happy phrase and a sad one each play their own tune, in time", async () => {
  const sound = await record(5, 4, async () => {
    await pressRecord("Cherry Pie")
    await wait(1.7)
    await pressRecord("Empty Chair")
    await wait(2.3)
  })

  const [happy, sad] = [{ start: lead, tempo: 144 }, { start: 1.7 + lead, tempo: 108 }]
  assertPlays(sound, happy, melody, [72, 72, 76, 79, _, 81, 79, _])
  assertPlays(sound, happy, bass, [48, _, 52, _, 55, _, 57, _])
  assertPlays(sound, sad, melody, [76, _, _, 72, 71, _, 69, _])
  assertPlays(sound, sad, bass, [45, _, _, _, _, _, 52, _])
})

test("a cut makes a short snip", async () => {
  const sound = await record(1, 2, async () => {
    await cut("0-1")
    await wait(2)
  })

  assert.ok(sound.level(lead, lead + 0.2) > audible)
  assertSilent(sound, 1, 2)
})

test("pressing one record over and over doesn't clip", async () => {
  await record(1, 3, async () => {
    for (let press = 0; press < 20; press++) {
      await pressRecord("Confetti")
      await wait(0.03)
    }

    await wait(2.4)
  })
})

// Two ways to end the first night. Both loops begin with No Reply, which is then the tune.
const cheerful = { picks: ["Confetti", "Almost"], tempo: 150, tune: [76, _, 74, _, 76, _, 72, _] }
const heartbroken = { picks: ["Top Down"], tempo: 80, tune: [72, _, 71, _, 72, _, 69, _] }

// The medley begins one second into the recording.
async function reach(ending) {
  await cut("0-1")
  await pressButton("Cut nothing")
  for (const title of ["No Reply", ...ending.picks]) await pressRecord(title)
  await wait(1)
  await pressRecord("No Reply")
}

for (const [name, ending] of Object.entries({ cheerful, heartbroken })) {
  test(`a ${name} medley goes through all its chords with no gap, and keeps time`, async () => {
    const bar = 240 / ending.tempo
    const sound = await record(1, 1 + 8 * bar, async () => {
      await reach(ending)
      await wait(8 * bar)
    })

    assertAudible(sound, 1 + lead, 1 + 8 * bar)

    // Six bars on, the first song comes round over the first chord.
    for (const start of [1 + lead, 1 + lead + 6 * bar]) {
      assertPlays(sound, { start, tempo: ending.tempo }, melody, ending.tune)
    }
  })
}

test("a pause cuts the bar short, and playing on starts that bar at once", async () => {
  const sound = await record(1, 6, async () => {
    await reach(heartbroken)
    await wait(0.3)
    await pressButton("Pause medley")
    await wait(1.5)
    await pressButton("Play medley")
    await wait(3.2)
  })

  assertSilent(sound, 2.6, 2.8)
  assertPlays(sound, { start: 2.8 + lead, tempo: heartbroken.tempo }, melody, heartbroken.tune)
})

test("bars don't pile up while the browser holds the audio", async () => {
  const sound = await record(1, 7, async () => {
    await reach(cheerful)
    await tape("interruptAudio", 20)
    await tape("freezePage", 6)
  })

  assertAudible(sound, 1 + lead, 2.5)
  assertSilent(sound, 5, 7)
})

test("a page that was frozen goes on from the next bar, and skips none", async () => {
  const sound = await record(1, 10, async () => {
    await reach(cheerful)
    await tape("freezePage", 5)
    await wait(4)
  })

  const { tempo } = cheerful
  assertPlays(sound, { start: 6 + lead, tempo }, melody, [77, 72, 69, 72, 77, 79, 77, _])
  assertPlays(sound, { start: 7.6 + lead, tempo }, [67, 88], [67, 71, 74, _, 72, 71, _, _])
})
