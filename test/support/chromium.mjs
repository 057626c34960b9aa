// Opens a built site in Chromium, for what Stet's page tests can't ask of a browser.
import { spawn } from "node:child_process"
import { EventEmitter, once } from "node:events"
import { mkdtempSync, readFileSync } from "node:fs"
import { rm } from "node:fs/promises"
import { createServer } from "node:http"
import { tmpdir } from "node:os"
import { extname, join } from "node:path"

const types = { ".html": "text/html", ".js": "text/javascript", ".svg": "image/svg+xml" }

function serve(site) {
  return createServer((request, response) => {
    const path = new URL(request.url, "http://127.0.0.1").pathname
    const file = join(site, path == "/" ? "index.html" : path)
    try {
      const body = readFileSync(file)
      response.writeHead(200, { "content-type": types[extname(file)] ?? "text/plain" }).end(body)
    } catch {
      response.writeHead(404).end()
    }
  }).listen(0, "127.0.0.1")
}

// Gives `use` a tab, and stops the browser and the server when it's done.
export async function withTab(site, use) {
  const server = serve(site)
  await once(server, "listening")
  const profile = mkdtempSync(join(tmpdir(), "charts-"))
  const flags = ["--headless", "--remote-debugging-pipe", `--user-data-dir=${profile}`]
  if (process.env.STET_NO_BROWSER_SANDBOX) flags.push("--no-sandbox")
  const browser = spawn(process.env.CHROME_PATH ?? "chromium", flags, {
    stdio: ["ignore", "ignore", "ignore", "pipe", "pipe"],
  })
  const closed = once(browser, "exit")

  // A reply is heard under its request's id, and an event under its name.
  const messages = new EventEmitter()
  let unread = ""
  browser.stdio[4].setEncoding("utf8").on("data", text => {
    const parts = (unread + text).split("\0")
    unread = parts.pop()
    for (const part of parts) {
      const message = JSON.parse(part)
      messages.emit(message.id ?? message.method, message)
    }
  })

  const hear = name => once(messages, name, { signal: AbortSignal.timeout(60_000) })

  let sessionId, lastId = 0
  async function send(method, params = {}) {
    browser.stdio[3].write(JSON.stringify({ id: ++lastId, sessionId, method, params }) + "\0")
    const [reply] = await hear(lastId)
    if (reply.error) throw new Error(`${method}: ${reply.error.message}`)
    return reply.result
  }

  // Calls a function in the page.
  async function run(code, ...values) {
    const expression = `(${code})(...${JSON.stringify(values)})`
    const options = { awaitPromise: true, returnByValue: true }
    const answer = await send("Runtime.evaluate", { expression, ...options })
    if (answer.exceptionDetails) throw new Error(answer.exceptionDetails.exception.description)
    return answer.result.value
  }

  const settle = () => run(() => new Promise(done => requestAnimationFrame(() => setTimeout(done))))

  // Opens the page with nothing saved.
  async function visit(query) {
    const origin = `http://127.0.0.1:${server.address().port}`
    await send("Storage.clearDataForOrigin", { origin, storageTypes: "local_storage" })
    const url = `${origin}/${query}`
    await Promise.all([hear("Page.loadEventFired"), send("Page.navigate", { url })])
    while (!await run(() => document.querySelector(".chart") != null)) await settle()
  }

  async function click(...selectors) {
    for (const selector of selectors) {
      await run(selector => document.querySelector(selector).click(), selector)
      await settle()
    }
  }

  try {
    const { targetId } = await send("Target.createTarget", { url: "about:blank" })
    sessionId = (await send("Target.attachToTarget", { targetId, flatten: true })).sessionId
    await send("Page.enable")
    await use({ send, run, visit, click })
  } finally {
    browser.kill()
    await closed
    server.close()

    // Chromium's helpers can go on writing there for a moment.
    await rm(profile, { recursive: true, force: true, maxRetries: 10 })
  }
}
