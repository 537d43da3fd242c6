#!/usr/bin/env node
// Downloads the built server's CSV for 5,000 people who all have the same name, and then again
// while some of their invitations are being withdrawn.
import assert from "node:assert/strict"
import { atOnce, publish } from "./helpers/company.mjs"
import { signedIn, withServer } from "./helpers/server.mjs"

// Returns the announcement's id, and each person's address by their id.
async function fillCompany(call) {
  const location = await call("groups/add", { kind: "location", name: "Leeds" })
  const department = await call("groups/add", { kind: "department", name: "Warehouse" })
  const emails = new Map()
  await atOnce(50, async batch => {
    for (let i = 0; i < 100; i++) {
      const email = `Sam.Lee-${batch}-${i}@example.com`
      const invitation = { name: "Sam Lee", email, role: "employee", department, location }
      emails.set(await call("people/invite", { invitation }), email)
    }
  })

  const content = { title: "📌".repeat(120), body: "Drive slowly.", audience: { departments: [], locations: [] } }
  return [await publish(call, content), emails]
}

// No cell here has a comma or a quote of its own.
async function emailColumn(call, id) {
  const lines = (await call.download(`/reports/${id}/people.csv`)).trimEnd().split("\r\n")
  return lines.slice(1).map(line => line.replaceAll('"', "").split(",")[10])
}

// The quickest of three counts, since other scripts share the machine.
async function checkSpeed(call, id) {
  const times = []
  for (let i = 0; i < 3; i++) {
    const start = performance.now()
    await call.download(`/reports/${id}/people.csv`)
    times.push(Math.round(performance.now() - start))
  }

  console.log(`the downloads took ${times.join(", ")} ms`)
  assert.ok(Math.min(...times) < 1000)
}

// The first people go one at a time, so every sheet has to be an end of the whole one.
async function checkWithdrawals(call, id, people, whole) {
  let withdrawn = 0
  async function withdraw() {
    for (; withdrawn < 200; withdrawn++) await call("people/withdraw", { id: people[withdrawn].id })
  }

  async function keepDownloading() {
    while (withdrawn < 200) {
      const least = withdrawn
      const column = await emailColumn(call, id)
      const gone = whole.length - column.length
      assert.ok(least <= gone && gone <= withdrawn + 1)
      assert.deepEqual(column, whole.slice(gone))
    }
  }

  await Promise.all([withdraw(), keepDownloading()])
}

await withServer(async () => {
  const call = await signedIn("admin")
  const [id, emails] = await fillCompany(call)
  const { people } = await call("reports/report", { id })
  const whole = people.map(person => emails.get(person.id))
  assert.equal(whole.length, 5000)
  assert.deepEqual(await emailColumn(call, id), whole)
  await checkSpeed(call, id)
  await checkWithdrawals(call, id, people, whole)
})
