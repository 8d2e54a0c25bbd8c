// Serves the built site on the loopback address, and opens it in Chromium.
import { spawn } from "node:child_process"
import { once } from "node:events"
import { mkdtemp, readFile, rm } from "node:fs/promises"
import { createServer } from "node:http"
import { tmpdir } from "node:os"
import { extname, join } from "node:path"

const types = { ".html": "text/html", ".js": "text/javascript", ".svg": "image/svg+xml" }

// The preamble is a script that runs in each page, before the page's own.
export async function openChromium(site, preamble) {
  const server = await serve(site)
  const profile = await mkdtemp(join(tmpdir(), "last-song-loop-"))
  const flags = ["--headless", "--remote-debugging-pipe", `--user-data-dir=${profile}`]

  // Chromium's own sandbox isn't available to root.
  if (process.getuid?.() === 0) flags.push("--no-sandbox")
  const program = process.env.CHROME_PATH ?? "chromium"
  const chromium = spawn(program, flags, { stdio: ["ignore", "ignore", "ignore", "pipe", "pipe"] })
  const { send, next } = connect(chromium)
  const { targetId } = await send("Target.createTarget", { url: "about:blank" })
  const { sessionId } = await send("Target.attachToTarget", { targetId, flatten: true })
  await send("Page.enable", {}, sessionId)
  await send("Page.addScriptToEvaluateOnNewDocument", { source: preamble }, sessionId)

  return {
    async visit(address) {
      const url = `http://127.0.0.1:${server.address().port}${address}`
      await Promise.all([next("Page.loadEventFired"), send("Page.navigate", { url }, sessionId)])
    },

    async evaluate(expression) {
      const request = { expression, awaitPromise: true, returnByValue: true }
      const { result, exceptionDetails } = await send("Runtime.evaluate", request, sessionId)
      if (exceptionDetails) throw new Error(result.description)
      return result.value
    },

    // Sends the page any other command of the DevTools protocol.
    send: (method, params) => send(method, params, sessionId),

    async close() {
      await Promise.allSettled([once(chromium, "exit"), send("Browser.close")])
      server.close()
      await rm(profile, { recursive: true, maxRetries: 10 })
    },
  }
}

async function serve(site) {
  const server = createServer(async (request, response) => {
    const { pathname } = new URL(request.url, "http://127.0.0.1")
    const file = join(site, pathname === "/" ? "index.html" : pathname)
    const body = await readFile(file).catch(() => null)
    response.writeHead(body ? 200 : 404, { "content-type": types[extname(file)] ?? "text/plain" })
    response.end(body)
  })

  await once(server.listen(0, "127.0.0.1"), "listening")
  return server
}

// Speaks the DevTools protocol, in which each message is JSON and then a zero byte.
function connect(chromium) {
  const waiting = new Map()
  let lastId = 0
  let unread = ""

  chromium.stdio[4].setEncoding("utf8").on("data", chunk => {
    const messages = chunk.split("\0")
    messages[0] = unread + messages[0]
    unread = messages.pop()
    for (const message of messages.map(text => JSON.parse(text))) {
      const key = message.id ?? message.method
      waiting.get(key)?.(message)
      waiting.delete(key)
    }
  })

  chromium.on("exit", () => {
    for (const answer of waiting.values()) answer({ error: { message: "Chromium has exited" } })
  })

  // Waits for a reply by its id, or for an event by its name.
  const next = key => new Promise(answer => waiting.set(key, answer))

  async function send(method, params = {}, sessionId) {
    const id = ++lastId
    chromium.stdio[3].write(JSON.stringify({ id, method, params, sessionId }) + "\0")
    const { result, error } = await next(id)
    if (error) throw new Error(`${method}: ${error.message}`)
    return result
  }

  return { send, next }
}
