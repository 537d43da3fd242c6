// Drives Chromium by its debugging protocol, for what a scene can't measure.
import assert from "node:assert/strict"
import { spawn } from "node:child_process"
import { mkdtempSync, rmSync, writeFileSync } from "node:fs"
import { once } from "node:events"
import { setTimeout as sleep } from "node:timers/promises"

const { CHROME_PATH = "chromium", URL: base, SKIP_FILE } = process.env

// Returns a function that sends a command and gives its result.
function connect(browser) {
  const waiting = new Map()
  let [lastId, unread] = [0, ""]
  browser.stdio[4].setEncoding("utf8").on("data", text => {
    const messages = (unread + text).split("\0")
    unread = messages.pop()
    for (const message of messages.map(it => JSON.parse(it))) waiting.get(message.id)?.(message)
  })

  return async (method, params = {}, sessionId) => {
    const id = ++lastId
    browser.stdio[3].write(`${JSON.stringify({ id, method, params, sessionId })}\0`)
    const { result, error } = await new Promise(resolve => waiting.set(id, resolve))
    assert.equal(error, undefined, `${method}: ${error?.message}`)
    return result
  }
}

async function openTab(send) {
  const { targetId } = await send("Target.createTarget", { url: "about:blank", newWindow: true })
  const { sessionId } = await send("Target.attachToTarget", { targetId, flatten: true })
  const tab = {
    send: (method, params) => send(method, params, sessionId),

    // Runs a function in the page.
    async run(code, ...args) {
      const expression = `(${code})(...${JSON.stringify(args)})`
      const reply = await tab.send("Runtime.evaluate", { expression, returnByValue: true, awaitPromise: true })
      assert.equal(reply.exceptionDetails, undefined, reply.result.description)
      return reply.result.value
    },

    async waitFor(selector) {
      for (let tries = 0; tries < 300; tries++) {
        if (await tab.run(it => document.querySelector(it) !== null, selector).catch(() => false)) return
        await sleep(100)
      }
      assert.fail(`nothing matches ${selector}`)
    },

    async visit(path) {
      await tab.run(() => document.documentElement.replaceChildren())
      await tab.send("Page.navigate", { url: `${base}${path}` })
      await tab.waitFor("h1")
      await tab.run(() => document.readyState === "complete" || new Promise(done => addEventListener("load", () => done())))
    },

    // Replaces what's in a field.
    async type(selector, text) {
      await tab.run(it => (document.querySelector(it).focus(), document.activeElement.select()), selector)
      await tab.send("Input.insertText", { text })
    },

    click: selector => tab.run(it => document.querySelector(it).click(), selector),
  }

  await tab.send("Emulation.setDeviceMetricsOverride", { width: 1400, height: 1800, deviceScaleFactor: 1, mobile: false })
  return tab
}

// `check` is given a function that opens a tab. The script is skipped if there's no Chromium.
export async function withBrowser(check) {
  const profile = mkdtempSync("browser-")

  // It only opens this project's own pages, and its sandbox can't start in a container.
  const flags = ["--headless", "--no-sandbox", "--remote-debugging-pipe", `--user-data-dir=${profile}`]
  const stdio = ["ignore", "ignore", "ignore", "pipe", "pipe"]
  const browser = spawn(CHROME_PATH, [...flags, "--disable-background-networking"], { stdio, detached: true, timeout: 300_000 })
  try {
    await once(browser, "spawn")
  } catch (error) {
    rmSync(profile, { recursive: true })
    return writeFileSync(SKIP_FILE, `Chromium didn't start: ${error.message}`)
  }

  const [send, stopped] = [connect(browser), once(browser, "exit")]
  try {
    await check(() => openTab(send))
  } finally {
    process.kill(-browser.pid, "SIGKILL")  // Its helpers would go on writing to the profile.
    await stopped
    rmSync(profile, { recursive: true, maxRetries: 10 })
  }
}
