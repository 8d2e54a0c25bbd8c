// Drives the built page for the scripts. A friend is seated, so a script makes both sides' moves.
import { after } from "node:test"
import { openChromium } from "./chromium.mjs"

export const desktop = { width: 1280, height: 800 }

const keys = {
  Enter: { windowsVirtualKeyCode: 13, text: "\r" },
  Escape: { windowsVirtualKeyCode: 27 },
  ArrowDown: { windowsVirtualKeyCode: 40 },
}

// This runs in the page each time that it loads. It comes before a script's own preamble, so it
// keeps to the real clock even if that replaces setTimeout.
function prepare() {
  localStorage.clear()
  localStorage.setItem("seats", JSON.stringify({ side: "sunny", rival: "friend" }))

  const realSetTimeout = setTimeout.bind(window)
  const settle = () => new Promise(drawn => requestAnimationFrame(() => realSetTimeout(drawn)))

  async function find(selector, text = "") {
    for (let frame = 0; frame < 600; frame++) {
      const matches = [...document.querySelectorAll(selector)]
      const found = matches.filter(it => it.textContent.includes(text))
      if (found.length > 0) return found
      await settle()
    }

    throw new Error(`the page has no ${selector} ${text}`)
  }

  globalThis.driver = { settle, find }
}

async function oneByOne(presses) {
  for (const press of presses) await press()
}

// Chromium is closed once the script's tests have run.
export async function openPage({ site = process.env.SITE, preamble = "" } = {}) {
  const chromium = await openChromium(site, `(${prepare})();\n${preamble}`)
  after(() => chromium.close())
  const { evaluate, send } = chromium

  // Waits until the page has drawn whatever it was last given.
  const settle = () => evaluate("driver.settle()")

  // Calls a function, in the page, on each element that matches. It waits for there to be one.
  const onEach = (selector, use) => evaluate(`driver.settle()
    .then(() => driver.find(${JSON.stringify(selector)}))
    .then(found => found.map(${use}))`)

  const texts = selector => onEach(selector, it => it.textContent)
  const boxes = selector => onEach(selector, it => it.getBoundingClientRect().toJSON())
  const headline = async () => (await texts(".marquee h2"))[0]
  const turns = async () => (await onEach("body", it => it.querySelectorAll(".deed").length))[0]

  // Acts on the first element that matches and shows the text, even if it's out of view.
  const onFirst = (selector, text, act) => evaluate(`driver.find(...${JSON.stringify([selector, text])})
    .then(([first]) => (${act})(first))
    .then(driver.settle)`)

  const focus = selector => onFirst(selector, "", it => it.focus())
  const click = (selector, text = "") => onFirst(selector, text, it => {
    it.dispatchEvent(new PointerEvent("click", { bubbles: true, detail: 1 }))
  })

  const pressButton = label => click("button", label)
  const pressRecord = title => click(".disc", title)

  // An arrow is written as its two records, as in "0-1", and a pass as null.
  const cut = arrow => (arrow ? click(`#arrow-${arrow}`) : pressButton("Cut nothing"))
  const pick = id => click(`#record-${id}`)

  async function play({ address, cuts = [], picks = [] }) {
    await chromium.visit(address)
    await settle()
    for (const arrow of cuts) await cut(arrow)
    for (const id of picks) await pick(id)
  }

  function resize({ width, height, pixelRatio = 1, isPhone = false }) {
    const metrics = { width, height, deviceScaleFactor: pixelRatio, mobile: isPhone }
    return send("Emulation.setDeviceMetricsOverride", metrics)
  }

  // This is the browser's own mouse, so the second click lands on whatever the first has put there.
  async function doubleClickAt({ x, y }) {
    for (const clickCount of [1, 2]) {
      for (const type of ["mousePressed", "mouseReleased"]) {
        await send("Input.dispatchMouseEvent", { type, x, y, button: "left", clickCount })
      }

      await settle()
    }
  }

  // Gives the point that it clicked, which is the element's middle.
  async function doubleClick(selector) {
    const [box] = await boxes(selector)
    const middle = { x: box.x + box.width / 2, y: box.y + box.height / 2 }
    await doubleClickAt(middle)
    return middle
  }

  // Holds a key down for this many presses. `pace` is given a function for each, to call in turn.
  async function hold(key, count, pace = oneByOne) {
    const event = fields => send("Input.dispatchKeyEvent", { key, code: key, ...keys[key], ...fields })
    const press = number => () => event({ type: "keyDown", autoRepeat: number > 0 }).then(settle)
    await pace(Array.from({ length: count }, (_, number) => press(number)))
    await event({ type: "keyUp" })
  }

  const pressKey = key => hold(key, 1)

  return {
    evaluate, send, onEach, texts, boxes, focus, headline, turns, click, pressButton, pressRecord,
    cut, pick, play, resize, doubleClickAt, doubleClick, hold, pressKey,
  }
}
