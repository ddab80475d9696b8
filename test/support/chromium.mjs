// Drives the built site in Chromium, for the faults and settings that Stet's page tests can't make.
import { spawn } from "node:child_process"
import { mkdtempSync, readFileSync, rmSync } from "node:fs"
import { createServer } from "node:http"
import { tmpdir } from "node:os"
import { extname, join } from "node:path"
import { setTimeout as sleep } from "node:timers/promises"

const types = { ".html": "text/html", ".js": "text/javascript", ".css": "text/css" }

function serve(folder) {
  const server = createServer((request, response) => {
    const path = new URL(request.url, "http://site").pathname.replace(/\/$/, "/index.html")
    try {
      const body = readFileSync(join(folder, path))
      response.writeHead(200, { "content-type": types[extname(path)] ?? "image/svg+xml" }).end(body)
    } catch {
      response.writeHead(404).end()
    }
  })

  return new Promise(resolve => server.listen(0, "127.0.0.1", () => resolve(server)))
}

// Chromium can't have its own sandbox as root, or in some containers. Without it, a page that exploits
// a bug in Chromium gets your permissions, so it's only turned off by the variable that stet uses too.
function sandboxFlags() {
  if (process.env.STET_NO_BROWSER_SANDBOX != "1") return []
  console.warn("warning: Chromium is running without its sandbox, since STET_NO_BROWSER_SANDBOX is set.")
  return ["--no-sandbox"]
}

function failOnEarlyExit() {
  throw new Error("Chromium stopped early. If it can't have a sandbox here, see STET_NO_BROWSER_SANDBOX in README.md.")
}

// Gives a function that sends a DevTools command, and waits for its answer.
function connect(chromium) {
  const waiting = new Map()
  let lastId = 0, unread = ""
  chromium.stdio[4].setEncoding("utf8").on("data", text => {
    const messages = (unread + text).split("\0")
    unread = messages.pop()
    for (const message of messages.map(it => JSON.parse(it))) waiting.get(message.id)?.(message)
  })

  return async (method, params = {}, sessionId) => {
    const id = ++lastId
    chromium.stdio[3].write(JSON.stringify({ id, method, params, sessionId }) + "\0")
    const { result, error } = await new Promise(resolve => waiting.set(id, resolve))
    if (error) throw new Error(`${method}: ${error.message}`)
    return result
  }
}

class Tab {
  constructor(send, origin) { Object.assign(this, { send, origin }) }

  // Calls `code` in the page, and gives its result.
  async run(code, ...args) {
    const expression = `(${code})(...${JSON.stringify(args)})`
    const answer = await this.send("Runtime.evaluate", { expression, awaitPromise: true, returnByValue: true })
    if (answer.exceptionDetails) throw new Error(answer.exceptionDetails.exception.description)
    return answer.result.value
  }

  async until(code, ...args) {
    for (const deadline = Date.now() + 60_000; Date.now() < deadline; await sleep(25)) {
      if (await this.run(code, ...args).catch(() => false)) return
    }

    throw new Error(`It never came true that ${code} ${args}`)
  }

  // `fault` is a function that runs before the page's own scripts, in this load alone.
  async load(method, params, fault = () => {}) {
    const script = await this.send("Page.addScriptToEvaluateOnNewDocument", { source: `(${fault})()` })
    await this.run(() => { window.isOld = true })
    await this.send(method, params)
    await this.until(() => !window.isOld && document.querySelector(".shelf :is(li, p)"))
    await this.send("Page.removeScriptToEvaluateOnNewDocument", script)
    await this.settle()
  }

  visit(address, fault) { return this.load("Page.navigate", { url: this.origin + address }, fault) }
  reload(fault) { return this.load("Page.reload", {}, fault) }

  // Waits for the page's saves, during which it would ask before it was left.
  async settle() {
    await sleep(100)
    await this.until(() => dispatchEvent(new Event("beforeunload", { cancelable: true })))
  }

  texts(selector) {
    return this.run(it => [...document.querySelectorAll(it)].map(match => match.textContent), selector)
  }

  // Presses the button that has this label. As for a player, nothing happens if it's disabled.
  async click(label) {
    await this.run(label => {
      const buttons = [...(document.querySelector("dialog[open]") ?? document).querySelectorAll("button")]
      buttons.find(it => (it.ariaLabel ?? it.textContent).startsWith(label)).click()
    }, label)
    await sleep(50)
  }

  type(selector, text) {
    return this.run((selector, text) => {
      const field = document.querySelector(selector)
      field.value = text
      field.dispatchEvent(new Event("input", { bubbles: true }))
    }, selector, text)
  }

  // Each throw is written as in "Small 5/5".
  async throwEach(...throws) {
    for (const [size, height, strength] of throws.map(it => it.split(/[ /]/))) {
      await this.click(size)
      await this.type("[aria-label=Height]", height)
      await this.type("[aria-label=Strength]", strength)
      await this.click("Throw")
      await this.until(() => !document.querySelector(".chalkboard dl").textContent.includes("…"))
    }

    await this.settle()
  }
}

// Runs each test in a fresh browser. A test is given a function that opens a tab.
export async function runTests(tests) {
  const server = await serve(process.env.SITE)
  const profile = mkdtempSync(join(tmpdir(), "tomato-"))
  const chromium = spawn(
    process.env.CHROME_PATH ?? process.env.CHROME ?? "chromium",
    ["--headless", ...sandboxFlags(), "--mute-audio", "--remote-debugging-pipe", `--user-data-dir=${profile}`],
    { stdio: ["ignore", "ignore", "ignore", "pipe", "pipe"] },
  )
  chromium.on("exit", failOnEarlyExit)
  for (const pipe of chromium.stdio.slice(3)) pipe.on("error", failOnEarlyExit)
  const send = connect(chromium)
  for (const [title, test] of Object.entries(tests)) {
    const context = await send("Target.createBrowserContext")
    const openTab = async () => {
      const target = await send("Target.createTarget", { url: "about:blank", newWindow: true, ...context })
      const { sessionId } = await send("Target.attachToTarget", { ...target, flatten: true })
      const origin = `http://127.0.0.1:${server.address().port}`
      const tab = new Tab((method, params) => send(method, params, sessionId), origin)
      await tab.send("Page.enable")
      await tab.send("Emulation.setDeviceMetricsOverride", { width: 1280, height: 900, deviceScaleFactor: 1, mobile: false })
      return tab
    }

    await test(openTab).then(() => console.log(`passed: ${title}`), error => {
      console.log(`FAILED: ${title}\n${error.message}`)
      process.exitCode = 1
    })
    await send("Target.disposeBrowserContext", context)
  }

  chromium.off("exit", failOnEarlyExit)
  const exited = new Promise(resolve => chromium.on("exit", resolve))
  send("Browser.close")
  await exited
  server.close()
  rmSync(profile, { recursive: true, force: true, maxRetries: 10 })
}

export const heap = "/?rows=x-oo-ooo&basket=smml&throws=m32.60&title=Heap"
export const softSpot = "/?rows=g-vx-ooo&basket=sl&throws=l18.35-s34.25&title=Soft%20Spot"
