#!/usr/bin/env node
// Takes pictures of the built page in high-contrast themes, which a page test can't turn on.
import assert from "node:assert/strict"
import { test } from "node:test"
import { lastNight } from "./support/games.mjs"
import { openPage } from "./support/page.mjs"
import { contrast, pixelRatio, takePicture } from "./support/picture.mjs"

const page = await openPage()
const { send, onEach, boxes, click, pressButton, cut, pick, play, resize } = page
await resize({ width: 1100, height: 1100, pixelRatio })

const useTheme = scheme => send("Emulation.setEmulatedMedia", {
  features: [
    { name: "forced-colors", value: "active" },
    { name: "prefers-color-scheme", value: scheme },
    { name: "prefers-reduced-motion", value: "reduce" },
  ],
})

async function look() {
  await onEach("body", () => document.getAnimations().forEach(fade => fade.finish()))
  return takePicture(page)
}

// Each arrow's color, and its contrast at whichever end of its shaft has the least.
async function arrows() {
  const drawn = await look()
  const found = await onEach(".wire", wire => {
    wire.querySelector(".shaft").style.visibility = "hidden"
    const ends = [-34, 34].map(x => new DOMPoint(x, 0).matrixTransform(wire.getScreenCTM()).toJSON())
    return { id: wire.id, kind: wire.classList.value, ends }
  })

  const behind = await look()
  await onEach(".shaft", shaft => { shaft.style.visibility = "" })
  return found.map(({ id, kind, ends }) => ({
    id,
    kind,
    color: drawn.at(ends[0].x, ends[0].y),
    ratio: Math.min(...ends.map(({ x, y }) => contrast(drawn.at(x, y), behind.at(x, y)))),
  }))
}

async function assertArrowsStandOut() {
  const all = await arrows()
  for (const { id, kind, color, ratio } of all) {
    assert.ok(ratio >= 3, `${id}, a ${kind}, has a contrast of ${ratio.toFixed(1)}`)
    for (const other of all.filter(it => it.kind !== kind)) {
      const apart = Math.hypot(...color.map((part, at) => part - other.color[at]))
      assert.ok(apart >= 60, `a ${kind} looks like a ${other.kind}`)
    }
  }
}

// Each line of words in the elements that match, apart from those on a disabled button.
async function lines(selector) {
  const found = await onEach(selector, root => {
    const texts = document.createTreeWalker(root, NodeFilter.SHOW_TEXT)
    const lines = []
    while (texts.nextNode()) {
      const words = texts.currentNode.data.trim()
      if (!words || texts.currentNode.parentElement.closest(":disabled, svg")) continue
      const range = new Range()
      range.selectNode(texts.currentNode)
      for (const box of range.getClientRects()) lines.push({ words, ...box.toJSON() })
    }

    return lines
  })

  return found.flat()
}

// What's behind a line is its commonest color, and its ink is the color that's least like that.
async function assertReadable(selector) {
  const picture = await look()
  for (const { words, left, right, top, bottom } of await lines(selector)) {
    const pixels = []
    for (let y = top + 2; y < bottom - 2; y += 1) {
      for (let x = left; x < right; x += 1 / pixelRatio) pixels.push(picture.at(x, y))
    }

    const colors = [...Map.groupBy(pixels, String).values()].sort((a, b) => b.length - a.length)
    const ratio = Math.max(...colors.map(([color]) => contrast(color, colors[0][0])))
    assert.ok(ratio >= 4.5, `"${words}" has a contrast of ${ratio.toFixed(1)}`)
  }
}

for (const scheme of ["light", "dark"]) {
  test(`in a ${scheme} theme, the first night's arrows stand out`, async () => {
    await useTheme(scheme)
    await play({ address: "/?night=1" })
    await assertArrowsStandOut()
  })

  test(`in a ${scheme} theme, both sides' buttons can be read from either side`, async () => {
    await useTheme(scheme)
    await play({ address: "/?night=1" })
    for (const side of ["sunny", "misty"]) {
      await click(`.seat.${side}`)
      await assertReadable(".seat")
    }
  })
}

// Each opening is a pass, which is a slip, so the verdict has advice too.
const games = [
  { night: 1, side: "sunny", cuts: [null, "1-2"], picks: [1, 0] },
  { night: 1, side: "misty", cuts: [null, "1-2"], picks: [1, 0] },
  { night: 10, side: "sunny", cuts: lastNight.cuts, picks: lastNight.picks },
]

async function assertAllIsClear() {
  await assertArrowsStandOut()
  await assertReadable("body")
}

for (const scheme of ["light", "dark"]) {
  for (const { night, side, cuts, picks } of games) {
    test(`in a ${scheme} theme, all of night ${night} can be seen and read as ${side}`, async () => {
      await useTheme(scheme)
      await play({ address: `/?night=${night}&side=${side}` })
      await assertAllIsClear()
      await pressButton("Hint")
      await assertAllIsClear()
      for (const arrow of cuts) await cut(arrow)
      await assertAllIsClear()
      await pressButton("Hint")
      await assertAllIsClear()
      for (const id of picks) await pick(id)
      await pressButton("What would have won?")
      await assertAllIsClear()
      await pressButton("Show me why")
      await assertAllIsClear()
    })
  }

  test(`in a ${scheme} theme, a chosen button can be read, even under the pointer`, async () => {
    await useTheme(scheme)
    await play({ address: "/?night=1" })
    for (const button of [".seat", ".night"]) {
      if (button === ".night") await click("[aria-label='Set list']")
      await assertReadable(button)
      const [{ x, y }] = await boxes(`${button}[aria-pressed=true]`)
      await send("Input.dispatchMouseEvent", { type: "mouseMoved", x: x + 6, y: y + 6 })
      await assertReadable(button)
    }
  })
}
