// Fills a company for a script. `call` comes from `signedIn` in server.mjs.
export const atOnce = (count, make) => Promise.all(Array.from({ length: count }, (_, i) => make(i)))

// Returns the announcement's id.
export async function publish(call, content) {
  const id = await call("drafts/add", { written: content })
  return call("drafts/publish", { seen: { id, content } })
}

// `changes` has just the fields that change.
export async function revise(call, id, changes, kind, note = "") {
  const was = await call("publishing/current", { id })
  await call("publishing/revise", { id, change: { was, now: { ...was, ...changes } }, kind, note })
}
