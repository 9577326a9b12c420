// Opens the built site in Chromium, for what a page test can't set up, such as forced colors.
import { spawn, spawnSync } from "node:child_process"
import { mkdtempSync, readFile, rmSync, writeFileSync } from "node:fs"
import { createServer } from "node:http"
import { tmpdir } from "node:os"
import { extname, join } from "node:path"

const types = { ".html": "text/html", ".js": "text/javascript", ".css": "text/css", ".svg": "image/svg+xml" }

function findChromium() {
  const { CHROME, CHROME_PATH } = process.env
  const names = [CHROME, CHROME_PATH, "chromium", "chromium-browser", "google-chrome", "chrome-headless-shell"]
  return names.find(name => name && spawnSync(name, ["--version"]).status === 0)
}

function serveSite() {
  const server = createServer((request, response) => {
    const path = new URL(request.url, "http://site").pathname.replace(/\/$/, "/index.html")
    readFile(join(process.env.SITE, path), (error, body) => {
      response.writeHead(error ? 404 : 200, { "content-type": types[extname(path)] ?? "text/plain" })
      response.end(body)
    })
  })

  return new Promise(resolve => server.listen(0, "127.0.0.1", () => resolve(server)))
}

// Returns a function that sends one command of the DevTools protocol, and waits for its answer.
function connect(browser) {
  const waiting = new Map()
  let lastId = 0, unread = ""
  browser.stdio[4].setEncoding("utf8").on("data", chunk => {
    const messages = (unread + chunk).split("\0")
    unread = messages.pop()
    for (const message of messages.map(text => JSON.parse(text))) waiting.get(message.id)?.(message)
  })

  return (method, params = {}, sessionId) => new Promise((resolve, reject) => {
    waiting.set(++lastId, ({ result, error }) => error ? reject(new Error(error.message)) : resolve(result))
    browser.stdio[3].write(JSON.stringify({ id: lastId, method, params, sessionId }) + "\0")
  })
}

export async function withPage(use) {
  const program = findChromium()
  if (!program) return writeFileSync(process.env.SKIP_FILE, "Chromium wasn't found.")

  const server = await serveSite()
  const profile = mkdtempSync(join(tmpdir(), "inspection-"))
  const flags = ["--headless", "--no-sandbox", "--remote-debugging-pipe", `--user-data-dir=${profile}`]
  const browser = spawn(program, flags, { stdio: ["ignore", "ignore", "ignore", "pipe", "pipe"], timeout: 180_000 })
  const exited = new Promise(resolve => browser.on("exit", resolve))
  const command = connect(browser)

  async function openPage() {
    const { targetId } = await command("Target.createTarget", { url: "about:blank" })
    const { sessionId } = await command("Target.attachToTarget", { targetId, flatten: true })
    const send = (method, params) => command(method, params, sessionId)

    // Calls a function in the page, and returns its result.
    async function run(code, ...values) {
      const expression = `(${code})(...${JSON.stringify(values)})`
      const answer = await send("Runtime.evaluate", { expression, awaitPromise: true, returnByValue: true })
      if (answer.exceptionDetails) throw new Error(answer.exceptionDetails.exception.description)
      return answer.result.value
    }

    async function waitFor(selector) {
      while (!await run(it => document.querySelector(it) !== null, selector)) {
        await new Promise(resolve => setTimeout(resolve, 50))
      }
    }

    async function click(selector) {
      await waitFor(selector)
      await run(it => document.querySelector(it).click(), selector)
    }

    await send("Emulation.setDeviceMetricsOverride", { width: 1366, height: 2000, deviceScaleFactor: 1, mobile: false })
    await send("Page.navigate", { url: `http://127.0.0.1:${server.address().port}/` })
    return { send, run, waitFor, click }
  }

  try {
    await Promise.race([openPage().then(use), exited.then(() => { throw new Error("Chromium stopped early.") })])
  } finally {
    browser.stdio[3].on("error", () => {})
    command("Browser.close")
    await exited
    server.close()
    rmSync(profile, { recursive: true, force: true, maxRetries: 5 })
  }
}
