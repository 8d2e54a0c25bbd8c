// Opens the built page with a tape for its speakers, for the scripts that listen to it.
import assert from "node:assert/strict"
import { readFile } from "node:fs/promises"
import { openPage } from "./page.mjs"
import { Recording, sampleRate } from "./recording.mjs"

export const audible = 0.02
const silent = 0.001

const preamble = await readFile(new URL("tape.js", import.meta.url), "utf8")
export const page = await openPage({ preamble })

export const tape = (step, ...values) => page.evaluate(`tape.${step}(...${JSON.stringify(values)})`)
export const wait = seconds => tape("wait", seconds)

// The tape has room for this many seconds.
export async function openNight(night, seconds) {
  await page.play({ address: `/?night=${night}` })
  await tape("load", { seconds, sampleRate })
}

// Records a night from its first sound. Whatever the steps are, it mustn't clip.
export async function record(night, seconds, steps) {
  await openNight(night, seconds)
  await steps()
  const sound = new Recording(await tape("render"))
  assert.ok(sound.peak() < 1, `it clips, with a peak of ${sound.peak()}`)
  return sound
}

// Every fifth of a second has to be heard.
export function assertAudible(sound, from, to) {
  for (let at = from; at + 0.2 <= to; at += 0.1) {
    const level = sound.level(at, at + 0.2)
    assert.ok(level > audible, `the level is only ${level} at ${at.toFixed(1)} s`)
  }
}

export function assertSilent(sound, from, to) {
  const level = sound.level(from, to)
  assert.ok(level < silent, `the level is still ${level} after ${from} s`)
}

// A line has a MIDI pitch for each half beat on which a note starts, and `_` for the others.
export const _ = null
export const melody = [69, 88]
export const bass = [43, 58]

export function assertPlays(sound, { start, tempo }, range, line) {
  const halfBeat = 30 / tempo
  const heard = line.map((pitch, at) => {
    return pitch && sound.pitch(start + (at + 0.3) * halfBeat, start + (at + 1) * halfBeat, range)
  })

  assert.deepEqual(heard, line)
}
