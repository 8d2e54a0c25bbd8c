#!/usr/bin/env node
// Breaks off the built page's sound again and again, and listens to the medley that follows.
import assert from "node:assert/strict"
import { test } from "node:test"
import {
  _, assertAudible, assertPlays, assertSilent, melody, openNight, page, record, tape, wait,
} from "./support/studio.mjs"

const { click, cut, focus, hold, pressButton, pressKey, pressRecord } = page

// A tape never stalls, so this goes by the work that a browser would have had. A bar has up to 85
// sources, and Chromium fell behind with 20 bars at once, or with 30 new ones a second.
async function assertLightWork() {
  const sources = await tape("sources")
  for (const now of new Set(sources.map(source => source.made))) {
    const made = sources.filter(source => source.made <= now)
    const running = made.filter(source => source.stop > now).length
    const recent = made.filter(source => source.made > now - 1).length
    assert.ok(running <= 250, `${running} sources are running at ${now.toFixed(1)} s`)
    assert.ok(recent <= 700, `${recent} sources were made in the second up to ${now.toFixed(1)} s`)
  }
}

// Listens to four bars of the medley that the last step began, and gives the time of its first beat.
async function hearOut(tempo) {
  const lastStep = await tape("now")
  await wait(1 + 4 * 240 / tempo)
  await assertLightWork()
  const played = (await tape("sources")).filter(it => it.made >= lastStep && it.start < it.stop)
  const bars = [...Map.groupBy(played, source => source.made).values()]
  const starts = bars.map(bar => Math.min(...bar.map(source => source.start)))
  assert.ok(starts[0] < lastStep + 1, `the medley began ${starts[0] - lastStep} s late`)
  const beats = starts.map(start => Math.round((start - starts[0]) * tempo / 60 * 1000) / 1000)
  assert.deepEqual(beats, [0, 4, 8, 12, 16])
  return starts[0]
}

// Paces presses by the tape's clock.
const onTape = perSecond => async presses => {
  for (const press of presses) {
    await wait(1 / perSecond)
    await press()
  }
}

// Both loops have two songs, and begin with Empty Chair. The fourth bar is back on the first chord.
for (const [name, closes, secondTune] of [
  ["the chosen ending's", false, [69, 69, 72, 76, _, 77, 76, _]],
  ["on Escape, the game's", true, [69, _, 72, _, _, 74, 76, _]],
]) {
  test(`after Down is held in a plan, ${name} medley plays in time`, async () => {
    let start
    const sound = await record(10, 20, async () => {
      await pressButton("Cut nothing")
      await cut("2-0")
      for (const title of ["Empty Chair", "Maybe", "Empty Chair"]) {
        await wait(1)
        await pressRecord(title)
      }

      await pressButton("Show me why")
      await focus(".ending input")
      await hold("ArrowDown", 90, onTape(30))
      if (closes) await pressKey("Escape")
      start = await hearOut(80)
    })

    assertAudible(sound, start, start + 12)
    assertPlays(sound, { start, tempo: 80 }, melody, [76, _, _, 72, 71, _, 69, _])
    assertPlays(sound, { start: start + 9, tempo: 80 }, melody, secondTune)
  })
}

// Each of these keeps breaking off the sound, and ends in the game's medley.
const overAndOver = (...presses) => Array(6).fill(presses).flat()
const button = label => () => pressButton(label)
const disc = title => () => pressRecord(title)
const [openPlan, closePlan] = ["Show me why", "Back to my game"].map(button)
const nextEnding = () => click("[aria-label='Next ending']")
const lastPicks = ["Confetti", "Almost", "No Reply"].map(disc)
const fidgets = {
  "pausing": overAndOver(button("Pause medley"), button("Play medley")),
  "opening the plan": overAndOver(openPlan, closePlan),
  "undoing": overAndOver(button("Undo"), ...lastPicks),
  "stepping": [openPlan, ...overAndOver(nextEnding, nextEnding), closePlan],
  "hearing records": [button("Pause medley"), ...overAndOver(...lastPicks), button("Play medley")],
}

for (const [name, presses] of Object.entries(fidgets)) {
  for (const perSecond of [6, 100]) {
    test(`after ${name} at ${perSecond} presses a second, the medley plays in time`, async () => {
      await openNight(1, 1)
      await cut("1-0")
      await wait(1)
      for (const press of [button("Cut nothing"), disc("No Reply"), ...lastPicks]) {
        await press()
        await wait(1)
      }

      await onTape(perSecond)(presses)
      await hearOut(150)
    })
  }
}

test("turning the sound off also calls off a phrase that's waiting to start", async () => {
  const sound = await record(1, 2, async () => {
    await pressRecord("Confetti")
    await pressRecord("Almost")
    await click("[aria-label='Turn sound off']")
    await wait(2)
  })

  assertSilent(sound, 0, 2)
})
