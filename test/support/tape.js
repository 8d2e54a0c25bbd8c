// This runs in the page, and gives it an AudioContext that plays onto a tape. The page's timers and
// the tape move only when a test waits, so what's recorded doesn't depend on the machine's speed.
globalThis.tape = (() => {
  const timers = new Map()
  let lastTimer = 0
  let pageMs = 0
  let tapeMs = 0
  let state = "suspended"
  let options, context

  performance.now = () => pageMs
  window.clearTimeout = id => timers.delete(id)

  // Timers run a little late, as a busy browser's do.
  window.setTimeout = (run, ms = 0) => {
    timers.set(++lastTimer, { run, due: pageMs + ms + 30 })
    return lastTimer
  }

  // It starts out suspended, as it can in a real browser, so the page has to wake it.
  window.AudioContext = class extends OfflineAudioContext {
    constructor() {
      super(2, options.seconds * options.sampleRate, options.sampleRate)
      context = this
    }

    get currentTime() { return tapeMs / 1000 }
    get state() { return state }

    async resume() {
      if (state === "interrupted") throw new DOMException("Audio is in use.", "InvalidStateError")
      state = "running"
    }
  }

  // When each source was made, and when it starts and stops.
  const sources = new Map()
  for (const method of ["start", "stop"]) {
    for (const { prototype } of [OscillatorNode, AudioBufferSourceNode]) {
      const real = prototype[method]
      prototype[method] = function (when) {
        sources.set(this, { made: tapeMs / 1000, ...sources.get(this), [method]: when })
        real.call(this, when)
      }
    }
  }

  function moveClocksTo(ms) {
    if (state === "running") tapeMs += ms - pageMs
    pageMs = ms
  }

  return {
    load(chosen) { options = chosen },
    now: () => tapeMs / 1000,
    sources: () => [...sources.values()],

    async wait(seconds) {
      const end = pageMs + seconds * 1000
      for (;;) {
        const [id, timer] = [...timers].sort(([, a], [, b]) => a.due - b.due)[0] ?? []
        if (!timer || timer.due > end) return moveClocksTo(end)
        moveClocksTo(Math.max(timer.due, pageMs))
        timers.delete(id)
        timer.run()
        await driver.settle()
      }
    },

    // The page goes on while the tape stands still, as during a phone call.
    async interruptAudio(seconds) {
      state = "interrupted"
      await this.wait(seconds)
      state = "running"
    },

    // The tape goes on while none of the page's timers run.
    freezePage(seconds) {
      moveClocksTo(pageMs + seconds * 1000)
    },

    // Gives each channel's samples in base64, as far as the tape has moved.
    async render() {
      if (!context) throw new Error("the page never made an AudioContext")
      const buffer = await context.startRendering()
      const length = Math.round(context.currentTime * options.sampleRate)
      return [0, 1].map(side => {
        const bytes = new Uint8Array(buffer.getChannelData(side).slice(0, length).buffer)
        let text = ""
        for (let at = 0; at < bytes.length; at += 8192) {
          text += String.fromCharCode.apply(null, bytes.subarray(at, at + 8192))
        }

        return btoa(text)
      })
    },
  }
})()
