// Serves the built site and drives it in Chromium, for what a page test has no step for.
import { spawn, spawnSync } from "node:child_process"
import { once } from "node:events"
import { mkdtempSync, readFileSync, rmSync, writeFileSync } from "node:fs"
import { createServer } from "node:http"
import { tmpdir } from "node:os"
import { extname, join } from "node:path"

const { SITE, SKIP_FILE, CHROME, CHROME_PATH } = process.env
const types = { ".html": "text/html", ".css": "text/css", ".js": "text/javascript" }

function serve(request, response) {
  const path = new URL(request.url, "http://127.0.0.1").pathname.replace(/\/$/, "/index.html")
  try {
    const body = readFileSync(join(SITE, path))
    response.writeHead(200, { "content-type": types[extname(path)] ?? "text/plain" }).end(body)
  } catch {
    response.writeHead(404).end()
  }
}

// Returns a function that sends a DevTools command and waits for its answer.
function connect(browser) {
  const waiting = new Map()
  let lastId = 0, unread = ""
  browser.stdio[4].setEncoding("utf8").on("data", text => {
    const messages = (unread + text).split("\0")
    unread = messages.pop()
    for (const message of messages.map(json => JSON.parse(json))) waiting.get(message.id)?.(message)
  })

  return (method, params = {}, sessionId) => new Promise((resolve, reject) => {
    waiting.set(++lastId, ({ result, error }) => error ? reject(Error(error.message)) : resolve(result))
    browser.stdio[3].write(JSON.stringify({ id: lastId, method, params, sessionId }) + "\0")
  })
}

// `work` gets a tab, whose `run` calls a function in the page, and whose `open` starts from a save.
export async function withTab(work) {
  const names = [CHROME_PATH, CHROME, "chrome-headless-shell", "chromium", "chromium-browser", "google-chrome"]
  const program = names.find(name => name && spawnSync(name, ["--version"]).status === 0)
  if (!program) return writeFileSync(SKIP_FILE, "Chromium wasn't found.")

  const server = createServer(serve).listen(0, "127.0.0.1")
  await once(server, "listening")
  const profile = mkdtempSync(join(tmpdir(), "cakes-"))

  // Chromium's sandbox won't start as root or in most containers, and only this site is opened.
  const flags = ["--headless", "--no-sandbox", "--remote-debugging-pipe", `--user-data-dir=${profile}`]
  const browser = spawn(program, flags, { stdio: ["ignore", "ignore", "ignore", "pipe", "pipe"] })
  const send = connect(browser)
  try {
    const { targetId } = await send("Target.createTarget", { url: "about:blank" })
    const { sessionId } = await send("Target.attachToTarget", { targetId, flatten: true })
    await send("Page.enable", {}, sessionId)

    async function run(code, ...args) {
      const expression = `(${code})(...${JSON.stringify(args)})`
      const options = { expression, awaitPromise: true, returnByValue: true }
      const { result, exceptionDetails } = await send("Runtime.evaluate", options, sessionId)
      if (exceptionDetails) throw Error(exceptionDetails.exception.description)
      return result.value
    }

    async function open(save) {
      const source = `localStorage.setItem("season", ${JSON.stringify(JSON.stringify(save))})`
      await send("Page.addScriptToEvaluateOnNewDocument", { source }, sessionId)
      await send("Page.navigate", { url: `http://127.0.0.1:${server.address().port}/` }, sessionId)
      await run(async () => {
        while (!document.querySelector(".desk")) await new Promise(requestAnimationFrame)
      })
    }

    await work({ run, open })
  } finally {
    send("Browser.close")
    await once(browser, "exit")
    server.close()
    rmSync(profile, { recursive: true, force: true, maxRetries: 5 })
  }
}
