// Steps that the scripts share, for a page on the real clock.

// A preamble that seats a friend, so that a script makes both sides' moves.
export const withFriend = `localStorage.setItem("seats", '{"side":"sunny","rival":"friend"}')`

export function stepsFor(chromium) {
  // Calls a function on each element that matches, once the page has drawn at least one.
  const onEach = (selector, use) => chromium.evaluate(`(async () => {
    for (let frame = 0; frame < 600; frame++) {
      await new Promise(drawn => requestAnimationFrame(() => setTimeout(drawn)))
      const found = [...document.querySelectorAll(${JSON.stringify(selector)})]
      if (found.length > 0) return found.map(${use})
    }

    throw new Error("nothing matches " + ${JSON.stringify(selector)})
  })()`)

  const headline = async () => (await onEach(".marquee h2", it => it.textContent))[0]
  const boxes = selector => onEach(selector, it => it.getBoundingClientRect().toJSON())
  const click = selector => onEach(selector, it => {
    it.dispatchEvent(new PointerEvent("click", { bubbles: true }))
  })

  // Each cut is an arrow's two records, or null for a pass.
  async function play(address, cuts, picks) {
    await chromium.visit(address)
    for (const cut of cuts) await click(cut ? `#arrow-${cut}` : ".tray button")
    for (const id of picks) await click(`#record-${id}`)
  }

  async function doubleClick(x, y) {
    for (const clickCount of [1, 2]) {
      for (const type of ["mousePressed", "mouseReleased"]) {
        await chromium.send("Input.dispatchMouseEvent", { type, x, y, button: "left", clickCount })
      }

      await headline()
    }
  }

  return { onEach, headline, boxes, click, play, doubleClick }
}
