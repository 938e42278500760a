// Serves the built site on the loopback address, and drives it in a real Chromium.
import { spawn } from "node:child_process"
import { once } from "node:events"
import { mkdtempSync, rmSync } from "node:fs"
import { readFile } from "node:fs/promises"
import { createServer } from "node:http"
import { tmpdir } from "node:os"
import { extname, join } from "node:path"
import { setTimeout as sleep } from "node:timers/promises"
import { isDeepStrictEqual } from "node:util"

const types = { ".html": "text/html", ".js": "text/javascript", ".svg": "image/svg+xml" }
const letters = { white: "W", sulphur: "Y", purplewing: "P", malachite: "G", julia: "O", morpho: "B" }

export const blinkCount = ".tally div:nth-child(2) dd"
export const trio = "/?from=WWWWWWW&flock=BOG&to=BWWGWWO&title=Trio"
export const never = () => new Promise(() => {})

// Waits until `read` gives `wanted`, and fails if it hasn't in time.
export async function becomes(read, wanted, seconds = 30) {
  const deadline = Date.now() + seconds * 1000
  for (;;) {
    const found = await read()
    if (isDeepStrictEqual(found, wanted)) return
    if (Date.now() > deadline) {
      throw new Error(`wanted ${JSON.stringify(wanted)}, and found ${JSON.stringify(found)}`)
    }

    await sleep(25)
  }
}

// Runs `steps` in a fresh browser, and leaves nothing running.
export async function check(title, steps) {
  const browser = new Browser()
  try {
    await browser.serve()
    browser.start()
    await steps(browser)
    console.log(`passed: ${title}`)
  } catch (error) {
    console.log(`FAILED: ${title}\n${error.stack}`)
    process.exitCode = 1
  } finally {
    await browser.dispose()
  }
}

class Browser {
  site = process.env.SITE
  profile = mkdtempSync(join(tmpdir(), "butterflies-"))

  // The server awaits this before it sends the search's script, and sends what it returns.
  searchScript = script => script

  async serve() {
    this.server = createServer(async (request, response) => {
      const path = new URL(request.url, this.origin).pathname.replace(/\/$/, "/index.html")
      let body = await readFile(join(this.site, path)).catch(() => null)
      if (body === null) return response.writeHead(404).end()
      if (path.includes("worker")) body = await this.searchScript(body)
      response.writeHead(200, { "content-type": types[extname(path)], "cache-control": "no-store" })
      response.end(body)
    })

    await once(this.server.listen(0, "127.0.0.1"), "listening")
    this.origin = `http://127.0.0.1:${this.server.address().port}`
  }

  start() {
    const flags = ["--headless", "--mute-audio", "--remote-debugging-pipe"]

    // Chromium won't start its own sandbox for root.
    if (process.getuid() === 0) flags.push("--no-sandbox")
    this.process = spawn(
      process.env.CHROME ?? process.env.CHROME_PATH ?? "chromium",
      [...flags, `--user-data-dir=${this.profile}`, "--force-prefers-reduced-motion"],
      { detached: true, stdio: ["ignore", "ignore", "ignore", "pipe", "pipe"] },
    )

    this.waiting = new Map()
    this.sent = 0
    let unread = ""
    this.process.stdio[4].setEncoding("utf8").on("error", () => {}).on("data", text => {
      const messages = (unread + text).split("\0")
      unread = messages.pop()
      for (const reply of messages.map(JSON.parse)) this.waiting.get(reply.id)?.(reply)
    })
  }

  send(method, params = {}, sessionId) {
    const id = ++this.sent
    this.process.stdio[3].write(JSON.stringify({ id, method, params, sessionId }) + "\0")
    return new Promise((resolve, reject) => {
      setTimeout(() => reject(new Error(`no answer to ${method}`)), 60_000).unref()
      this.waiting.set(id, ({ result, error }) => {
        if (error) reject(new Error(error.message))
        else resolve(result)
      })
    })
  }

  // Each is a window of its own, so that none is hidden and all get frames.
  async open(address) {
    const target = { url: "about:blank", newWindow: true }
    const { targetId } = await this.send("Target.createTarget", target)
    const { sessionId } = await this.send("Target.attachToTarget", { targetId, flatten: true })
    const window = new Window(this, targetId, sessionId)
    await window.visit(address)
    return window
  }

  // Kills the processes that `start` began, as a crash would.
  async kill() {
    const ended = once(this.process, "exit")
    process.kill(-this.process.pid, "SIGKILL")
    await ended
  }

  async dispose() {
    await this.kill()
    this.server.close()
    this.server.closeAllConnections()
    rmSync(this.profile, { recursive: true, force: true, maxRetries: 5 })
  }
}

class Window {
  constructor(browser, targetId, sessionId) {
    Object.assign(this, { browser, targetId, sessionId })
  }

  send(method, params) { return this.browser.send(method, params, this.sessionId) }

  close() { return this.browser.send("Target.closeTarget", { targetId: this.targetId }) }

  // Calls a function in the page.
  async run(code, ...values) {
    const expression = `(${code})(...${JSON.stringify(values)})`
    const request = { expression, awaitPromise: true, returnByValue: true }
    const reply = await this.send("Runtime.evaluate", request)
    if (reply.exceptionDetails) throw new Error(reply.exceptionDetails.exception.description)
    return reply.result.value
  }

  async visit(address) {
    await this.send("Page.navigate", { url: this.browser.origin + address })
    await becomes(() => this.run(() => document.readyState), "complete")
  }

  texts(selector) {
    const read = selector => [...document.querySelectorAll(selector)].map(it => it.textContent)
    return this.run(read, selector)
  }

  shows(selector, texts, seconds) { return becomes(() => this.texts(selector), texts, seconds) }

  // Presses the button with this label, once there is one.
  click(label) {
    const press = label => {
      const button = [...document.querySelectorAll("button")]
        .find(it => (it.ariaLabel ?? it.textContent) === label)
      button?.click()
      return button ? label : "no such button"
    }

    return becomes(() => this.run(press, label), label)
  }

  // Brings the flier in this place, counting from 1, to the front of the closest pair. The flock is
  // held, since the browser asks for less motion.
  async turnTo(place) {
    const leads = place => {
      const fliers = [...document.querySelectorAll(".flying")]
      return [place - 1, place % fliers.length].every(at => fliers[at]?.matches(".closest"))
    }

    await becomes(async () => await this.run(leads, place) || await this.click("Next pair"), true)
  }

  // The letters of the butterflies in these groups, such as ".perched" or ".flying".
  async letters(groups) {
    const read = groups =>
      [...document.querySelectorAll(`${groups} [data-species]`)].map(it => it.dataset.species)
    return (await this.run(read, groups)).map(species => letters[species]).join("")
  }

  async blink(...places) {
    for (const place of places) {
      await this.turnTo(place)
      const [blinks] = await this.texts(blinkCount)
      await this.click("Blink")
      await this.shows(blinkCount, [`${Number(blinks) + 1}`])
    }
  }
}
