#!/usr/bin/env node
// Runs the built server with 2,000 people and 100 announcements of the greatest length, and checks
// that its reports add up. Everyone is a newcomer to half of those.
import assert from "node:assert/strict"
import { atOnce, publish } from "./helpers/company.mjs"
import { signedIn, withServer } from "./helpers/server.mjs"

const due = new Date().toISOString().slice(0, 10)

async function fillCompany(call) {
  const location = await call("groups/add", { kind: "location", name: "Leeds" })
  await publishPolicies(call, location, 0, 50)
  await atOnce(20, async team => {
    const department = await call("groups/add", { kind: "department", name: `Team ${team}` })
    for (let i = 0; i < 100; i++) {
      const name = `person-${team}-${i}`
      const invitation = { name, email: `${name}@example.com`, role: "employee", department, location }
      await call("people/invite", { invitation })
    }
  })

  await publishPolicies(call, location, 50, 100)
}

async function publishPolicies(call, location, from, to) {
  for (let i = from; i < to; i++) {
    const audience = { departments: [], locations: [location] }
    await publish(call, { title: `Policy ${i}`, body: "📌".repeat(20_000), audience, due })
  }
}

async function checkReports(call) {
  console.time("the overview")
  const overview = await call("reports/overview")
  console.timeEnd("the overview")
  assert.deepEqual(overview.map(it => it.total.outstanding), Array(100).fill(2000))
  const later = total => Object.entries(total.due_on).reduce((sum, [day, n]) => sum + (day > due ? n : 0), 0)
  assert.deepEqual(overview.map(it => later(it.total)), [...Array(50).fill(0), ...Array(50).fill(2000)])

  const report = await call("reports/report", { id: overview[0].id })
  assert.equal(report.people.length, 2000)
  assert.deepEqual(report.departments.map(it => it.total.outstanding), Array(20).fill(100))
}

await withServer(async () => {
  const call = await signedIn("admin")
  await fillCompany(call)
  await checkReports(call)
})
