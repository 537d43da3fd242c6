#!/usr/bin/env node
// Opens data that was saved before former audiences were recorded, by the build of commit 5896bb3.
// In it, "Gate" went to Warehouse and had two minor revisions. Bo and Cy work there, and only Bo
// has acknowledged it, at version 1.
import assert from "node:assert/strict"
import { execFileSync } from "node:child_process"
import { revise } from "./helpers/company.mjs"
import { signedIn, withServer } from "./helpers/server.mjs"

const saved = `${import.meta.dirname}/helpers/before_former_audiences.tar.gz`

async function readBy(call, id) {
  const { earlier, current } = await call("board/reading", { id })
  return [...earlier, current].map(it => `${it.number}: ${it.body}`)
}

async function check() {
  const [admin, bo, cy] = [await signedIn("admin"), await signedIn("bo"), await signedIn("cy")]
  const [{ id }] = await admin("reports/overview")
  assert.deepEqual(await readBy(admin, id), ["1: Take 1", "2: Take 2", "3: Take 3"])
  assert.deepEqual(await readBy(bo, id), ["1: Take 1", "3: Take 3"])
  assert.deepEqual(await readBy(cy, id), ["3: Take 3"])
  assert.equal(await bo("board/owed_count"), 0)
  assert.equal(await cy("board/owed_count"), 1)

  // Version 3 keeps its audience once it's no longer the newest.
  await revise(admin, id, { body: "Take 4" }, "minor")
  assert.deepEqual(await readBy(cy, id), ["3: Take 3", "4: Take 4"])
}

await withServer(check, folder => execFileSync("tar", ["-xzf", saved, "--no-same-owner", "-C", folder]))
