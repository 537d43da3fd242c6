// Runs the built server for a script, and calls it as the page does.
import assert from "node:assert/strict"
import { spawn } from "node:child_process"
import { mkdtempSync, rmSync } from "node:fs"
import { once } from "node:events"
import { setTimeout as sleep } from "node:timers/promises"

const { PROGRAM, PORT, URL: base } = process.env
export const password = "a-long-test-password"

// Returns a function that makes calls as this person. Its `download` fetches a file's text.
export async function signedIn(name) {
  let cookie = ""
  async function call(route, input = {}) {
    const reply = await fetch(`${base}/_calls/${route}`, {
      method: "POST",
      headers: { "content-type": "application/json", origin: base, cookie },
      body: JSON.stringify(input),
      signal: AbortSignal.timeout(30_000),
    })
    const text = await reply.text()
    assert.equal(reply.status, 200, `${route}: ${text}`)
    cookie = reply.headers.get("set-cookie")?.split(";")[0] ?? cookie
    return JSON.parse(text)
  }

  call.download = async path => {
    const reply = await fetch(`${base}${path}`, { headers: { cookie }, signal: AbortSignal.timeout(30_000) })
    const text = await reply.text()
    assert.equal(reply.status, 200, `${path}: ${text}`)
    return text
  }

  await call("account/sign_in", { email: `${name}@example.com`, password })
  return call
}

async function waitUntilUp() {
  for (let tries = 0; tries < 300; tries++) {
    if (await fetch(`${base}/healthz`).then(reply => reply.ok, () => false)) return
    await sleep(100)
  }
  assert.fail("the server didn't start")
}

// `fillFolder` is given the empty data folder, before the server starts.
export async function withServer(check, fillFolder = () => {}) {
  const DATA = mkdtempSync("data-")
  fillFolder(DATA)
  const env = { PORT, DATA, SMTP: "log", ADMIN_EMAIL: "admin@example.com", ADMIN_PASSWORD: password }
  const server = spawn(PROGRAM, { env, stdio: "ignore", timeout: 300_000 })
  const stopped = once(server, "exit")
  try {
    await waitUntilUp()
    await check()
  } finally {
    server.kill()
    await stopped
    rmSync(DATA, { recursive: true })
  }
}
