// Drives the built page in Chromium, for the scripts that need what a page test can't reach.
import assert from "node:assert/strict"
import { spawn } from "node:child_process"
import { once } from "node:events"
import { existsSync, mkdtempSync, readFile, rmSync } from "node:fs"
import { createServer } from "node:http"
import { tmpdir } from "node:os"
import { delimiter, extname, join } from "node:path"
import { setTimeout as sleep } from "node:timers/promises"

async function serveSite() {
  const types = { ".html": "text/html", ".js": "text/javascript", ".svg": "image/svg+xml" }
  const server = createServer((request, response) => {
    const path = request.url === "/" ? "/index.html" : request.url
    readFile(join(process.env.SITE, path), (error, body) => {
      response.setHeader("content-type", types[extname(path)] ?? "text/plain")
      response.statusCode = error ? 404 : 200
      response.end(body)
    })
  })

  await once(server.listen(0, "127.0.0.1"), "listening")
  return server
}

function findChromium() {
  const names = ["chromium", "chromium-browser", "google-chrome", "chrome-headless-shell"]
  const paths = process.env.PATH.split(delimiter).flatMap(dir => names.map(name => join(dir, name)))
  return process.env.CHROME_PATH ?? paths.find(existsSync) ?? assert.fail("Chromium isn't on PATH")
}

// Speaks the DevTools protocol over a pipe.
function startChromium(profile) {
  const flags = ["--headless", "--remote-debugging-pipe", `--user-data-dir=${profile}`]
  if (process.env.STET_NO_BROWSER_SANDBOX === "1") flags.push("--no-sandbox")
  const child = spawn(findChromium(), flags, {
    stdio: ["ignore", "ignore", "ignore", "pipe", "pipe"],
  })

  let unread = "", lastId = 0
  child.stdio[4].setEncoding("utf8").on("data", text => {
    const messages = (unread + text).split("\0")
    unread = messages.pop()
    for (const message of messages.map(it => JSON.parse(it))) {
      child.emit(message.id ? `reply ${message.id}` : message.method, message)
    }
  })

  const next = async name => (await once(child, name, { signal: AbortSignal.timeout(120_000) }))[0]
  const send = async (method, params, sessionId) => {
    child.stdio[3].write(`${JSON.stringify({ id: ++lastId, method, params, sessionId })}\0`)
    const reply = await next(`reply ${lastId}`)
    assert.equal(reply.error, undefined)
    return reply.result
  }

  return { send, next, close: () => Promise.all([next("exit"), send("Browser.close")]) }
}

async function openTab(chromium, origin) {
  const { targetId } = await chromium.send("Target.createTarget", { url: "about:blank" })
  const { sessionId } = await chromium.send("Target.attachToTarget", { targetId, flatten: true })
  const send = (method, params) => chromium.send(method, params, sessionId)
  const run = async expression => {
    const request = { expression, awaitPromise: true, returnByValue: true }
    const reply = await send("Runtime.evaluate", request)
    assert.equal(reply.exceptionDetails, undefined)
    return reply.result.value
  }

  const until = async condition => {
    const deadline = Date.now() + 60_000
    while (!await run(condition)) {
      assert.ok(Date.now() < deadline, `this never became true: ${condition}`)
      await sleep(20)
    }
  }

  await send("Page.enable")
  return {
    send,
    run,
    until,
    next: chromium.next,
    click: selector => run(`document.querySelector(${JSON.stringify(selector)}).click()`),
    load: song => Promise.all([
      chromium.next("Page.loadEventFired"),
      send("Page.navigate", { url: `${origin}/#${song}` }),
    ]),
    close: () => chromium.send("Target.closeTarget", { targetId }),
  }
}

// Runs each check in turn, and gives it a function that opens a blank tab.
export async function runChecks(...checks) {
  const profile = mkdtempSync(join(tmpdir(), "sea-glass-"))
  const server = await serveSite()
  const chromium = startChromium(profile)
  const origin = `http://127.0.0.1:${server.address().port}`
  try {
    for (const check of checks) await check(() => openTab(chromium, origin))
  } finally {
    server.close()
    await chromium.close()
    rmSync(profile, { recursive: true, force: true, maxRetries: 10 })
  }
}
