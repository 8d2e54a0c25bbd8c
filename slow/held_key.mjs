#!/usr/bin/env node
// Holds Down in a plan's list of endings, and then times the sound on the real audio clock. That
// takes minutes and a quiet machine, so it isn't among the tests. From the project's top, run:
//
//     stet build && slow/held_key.mjs
import assert from "node:assert/strict"
import { after, test } from "node:test"
import { setTimeout as sleep } from "node:timers/promises"
import { openChromium } from "../test/support/chromium.mjs"
import { stepsFor, withFriend } from "../test/support/steps.mjs"

// This runs in the page. A bar's sources are all started in one go, the earliest on its first beat.
function noteEachBar() {
  const { start } = AudioScheduledSourceNode.prototype
  let bar = null
  window.bars = []
  AudioScheduledSourceNode.prototype.start = function (when) {
    window.audio = this.context
    if (!bar) bars.push(bar = { start: when, queued: audio.currentTime })
    bar.start = Math.min(bar.start, when)
    queueMicrotask(() => { bar = null })
    start.call(this, when)
  }
}

const site = process.env.SITE ?? "site/tmp/site"
const chromium = await openChromium(site, `${withFriend}; (${noteEachBar})()`)
const { onEach, headline, boxes, play, doubleClick } = stepsFor(chromium)
after(() => chromium.close())

const desktop = { width: 1280, height: 800, deviceScaleFactor: 1, mobile: false }
await chromium.send("Emulation.setDeviceMetricsOverride", desktop)

const down = { key: "ArrowDown", code: "ArrowDown", windowsVirtualKeyCode: 40 }
const escape = { key: "Escape", code: "Escape", windowsVirtualKeyCode: 27 }

// Like a keyboard, it doesn't wait for the page between repeats.
async function hold(key, steps = 1, perSecond = 30) {
  await Promise.all(Array.from({ length: steps }, async (_, step) => {
    await sleep(1000 * step / perSecond)
    await chromium.send("Input.dispatchKeyEvent", { ...key, type: "keyDown", autoRepeat: step > 0 })
  }))

  await chromium.send("Input.dispatchKeyEvent", { ...key, type: "keyUp" })
}

async function assertMedleyKeepsTime(barSeconds) {
  const clocks = () => chromium.evaluate("[performance.now() / 1000, audio.currentTime]")
  await sleep(1000)
  const readings = [await clocks()]
  for (let second = 1; second <= 10; second++) {
    await sleep(1000)
    readings.push(await clocks())
    const [passed, played] = [0, 1].map(at => readings[second][at] - readings[second - 1][at])
    assert.ok(played > passed - 0.05, `second ${second} had ${played.toFixed(2)} s of sound`)
  }

  const [from, to] = [readings[0][1], readings[10][1]]
  const bars = await chromium.evaluate("bars")
  const heard = bars.slice(bars.findLastIndex(bar => bar.start <= from))
  assert.ok(heard.at(-1).start + barSeconds > to, "the medley stopped")
  heard.forEach(({ start, queued }, number) => {
    assert.ok(queued < start, `bar ${number} was queued after its first beat`)
    const drift = start - heard[0].start - number * barSeconds
    assert.ok(Math.abs(drift) < 0.001, `bar ${number} is ${drift} s out`)
  })
}

const lastNight = ["/?night=10", [null, "0-1"], [2, 0]]
const largestPlan = ["/?shuffle=72520", ["3-2", "9-6"], [1, 4, 7, 4]]

for (const [game, steps, perSecond, closes, expected] of [
  [lastNight, 90, 30, false, "What if… ending 3 of 4"],
  [lastNight, 90, 30, true, "Misty wins"],
  [largestPlan, 91, 30, false, "What if… ending 92 of 92"],
  [largestPlan, 900, 30, false, "What if… ending 73 of 92"],
  [largestPlan, 180, 6, false, "What if… ending 89 of 92"],
  [lastNight, 1000, 500, true, "Misty wins"],
]) {
  test(`after ${steps} steps at ${perSecond} a second, "${expected}" plays in time`, async () => {
    await play(...game)
    const barSeconds = (await headline()) === "Sunny wins" ? 1.6 : 3

    // The audio clock only starts after a real press.
    const [why] = await boxes("#why")
    await doubleClick(why.x + why.width / 2, why.y + why.height / 2)
    await onEach(".ending:first-child input", it => it.focus())
    await hold(down, steps, perSecond)
    if (closes) await hold(escape)
    assert.equal(await headline(), expected)
    await assertMedleyKeepsTime(barSeconds)
  })
}
