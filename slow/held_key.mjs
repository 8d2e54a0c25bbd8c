#!/usr/bin/env node
// Holds Down in a plan's list of endings, and then times the sound on the real audio clock. That
// takes minutes and a quiet machine, so it isn't among the tests. From the project's top, run:
//
//     stet build && slow/held_key.mjs
import assert from "node:assert/strict"
import { test } from "node:test"
import { setTimeout as sleep } from "node:timers/promises"
import { largestPlan, lastNight } from "../test/support/games.mjs"
import { desktop, openPage } from "../test/support/page.mjs"

// This runs in the page. A bar's sources are all started in one go, the earliest on its first beat.
function noteEachBar() {
  const { start } = AudioScheduledSourceNode.prototype
  let bar = null
  window.bars = []
  AudioScheduledSourceNode.prototype.start = function (when) {
    window.audio = this.context
    if (!bar) bars.push(bar = { start: when, queued: audio.currentTime })
    bar.start = Math.min(bar.start, when)
    queueMicrotask(() => { bar = null })
    start.call(this, when)
  }
}

const site = process.env.SITE ?? "site/tmp/site"
const page = await openPage({ site, preamble: `(${noteEachBar})()` })
const { evaluate, focus, headline, play, resize, doubleClick, hold, pressKey } = page
await resize(desktop)

// Like a keyboard, it doesn't wait for the page between repeats.
const onTheClock = perSecond => presses => Promise.all(presses.map(async (press, number) => {
  await sleep(1000 * number / perSecond)
  await press()
}))

async function assertMedleyKeepsTime(barSeconds) {
  const clocks = () => evaluate("[performance.now() / 1000, audio.currentTime]")
  await sleep(1000)
  const readings = [await clocks()]
  for (let second = 1; second <= 10; second++) {
    await sleep(1000)
    readings.push(await clocks())
    const [passed, played] = [0, 1].map(at => readings[second][at] - readings[second - 1][at])
    assert.ok(played > passed - 0.05, `second ${second} had ${played.toFixed(2)} s of sound`)
  }

  const [from, to] = [readings[0][1], readings[10][1]]
  const bars = await evaluate("bars")
  const heard = bars.slice(bars.findLastIndex(bar => bar.start <= from))
  assert.ok(heard.at(-1).start + barSeconds > to, "the medley stopped")
  heard.forEach(({ start, queued }, number) => {
    assert.ok(queued < start, `bar ${number} was queued after its first beat`)
    const drift = start - heard[0].start - number * barSeconds
    assert.ok(Math.abs(drift) < 0.001, `bar ${number} is ${drift} s out`)
  })
}

for (const [game, steps, perSecond, closes, expected] of [
  [lastNight, 90, 30, false, "What if… ending 3 of 4"],
  [lastNight, 90, 30, true, "Misty wins"],
  [largestPlan, 91, 30, false, "What if… ending 92 of 92"],
  [largestPlan, 900, 30, false, "What if… ending 73 of 92"],
  [largestPlan, 180, 6, false, "What if… ending 89 of 92"],
  [lastNight, 1000, 500, true, "Misty wins"],
]) {
  test(`after ${steps} steps at ${perSecond} a second, "${expected}" plays in time`, async () => {
    await play(game)
    const barSeconds = (await headline()) === "Sunny wins" ? 1.6 : 3

    // The audio clock only starts after a real press.
    await doubleClick("#why")
    await focus(".ending:first-child input")
    await hold("ArrowDown", steps, onTheClock(perSecond))
    if (closes) await pressKey("Escape")
    assert.equal(await headline(), expected)
    await assertMedleyKeepsTime(barSeconds)
  })
}
