#!/usr/bin/env node
// Runs the built server with 2,000 people and 100 announcements of the greatest length, and checks
// that its reports add up.
import assert from "node:assert/strict"
import { spawn } from "node:child_process"
import { mkdtempSync, rmSync } from "node:fs"
import { once } from "node:events"
import { setTimeout as sleep } from "node:timers/promises"

const { PROGRAM, PORT, URL: base } = process.env
const admin = { email: "admin@example.com", password: "a-long-test-password" }
let cookie = ""

async function call(name, input = {}) {
  const reply = await fetch(`${base}/_calls/${name}`, {
    method: "POST",
    headers: { "content-type": "application/json", origin: base, cookie },
    body: JSON.stringify(input),
    signal: AbortSignal.timeout(30_000),
  })
  const text = await reply.text()
  assert.equal(reply.status, 200, `${name}: ${text}`)
  cookie = reply.headers.get("set-cookie")?.split(";")[0] ?? cookie
  return JSON.parse(text)
}

async function waitUntilUp() {
  for (let tries = 0; tries < 300; tries++) {
    if (await fetch(`${base}/healthz`).then(reply => reply.ok, () => false)) return
    await sleep(100)
  }
  assert.fail("the server didn't start")
}

const atOnce = (count, make) => Promise.all(Array.from({ length: count }, (_, i) => make(i)))

async function fillCompany() {
  const location = await call("groups/add", { kind: "location", name: "Leeds" })
  await atOnce(20, async team => {
    const department = await call("groups/add", { kind: "department", name: `Team ${team}` })
    for (let i = 0; i < 100; i++) {
      const name = `person-${team}-${i}`
      const invitation = { name, email: `${name}@example.com`, role: "employee", department, location }
      await call("people/invite", { invitation })
    }
  })

  for (let i = 0; i < 100; i++) {
    const audience = { departments: [], locations: [location] }
    const content = { title: `Policy ${i}`, body: "📌".repeat(20_000), audience }
    const id = await call("drafts/add", { written: content })
    await call("drafts/publish", { seen: { id, content } })
  }
}

async function checkReports() {
  console.time("the overview")
  const overview = await call("reports/overview")
  console.timeEnd("the overview")
  assert.deepEqual(overview.map(it => it.total.outstanding), Array(100).fill(2000))

  const report = await call("reports/report", { id: overview[0].id })
  assert.equal(report.people.length, 2000)
  assert.deepEqual(report.departments.map(it => it.total.outstanding), Array(20).fill(100))
}

const DATA = mkdtempSync("data-")
const env = { PORT, DATA, SMTP: "log", ADMIN_EMAIL: admin.email, ADMIN_PASSWORD: admin.password }
const server = spawn(PROGRAM, { env, stdio: "ignore", timeout: 300_000 })
const stopped = once(server, "exit")
try {
  await waitUntilUp()
  await call("account/sign_in", admin)
  await fillCompany()
  await checkReports()
} finally {
  server.kill()
  await stopped
  rmSync(DATA, { recursive: true })
}
