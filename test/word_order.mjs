#!/usr/bin/env node
// Measures where Chromium draws the words of Hebrew, Arabic and English lines. Each has "VPN" before
// "Outlook", so VPN belongs on the side that its line starts from.
import assert from "node:assert/strict"
import { withBrowser } from "./helpers/browser.mjs"
import { revise } from "./helpers/company.mjs"
import { password, signedIn, withServer } from "./helpers/server.mjs"

const title = "יש להפעיל VPN לפני Outlook"
const lines = [title, "شغّل VPN قبل Outlook", "Start VPN before Outlook."]
const note = "הערה: VPN ואז Outlook"
const laterTitle = "Use VPN עם Outlook"
const laterLines = ["VPN קודם, ורק אז Outlook", "2. פתח VPN ואחריו Outlook", "(ثم VPN وبعده Outlook)"]
const samples = [...lines, note, laterTitle, ...laterLines]
const startsOnTheRight = sample => !/^\P{L}*\p{Script=Latin}/u.test(sample)

// This runs in the page. It finds each sample wherever it's shown, in text or in a field.
function measure(samples) {
  const found = []
  function search(text, placeOf) {
    for (const sample of samples) {
      for (let at = text.indexOf(sample); at >= 0; at = text.indexOf(sample, at + 1)) {
        const [vpn, outlook] = ["VPN", "Outlook"].map(word => placeOf(at + sample.indexOf(word) + 1))
        found.push({ sample, tag: vpn.tag, isOnTheRight: vpn.x > outlook.x })
      }
    }
  }

  for (const entry of document.querySelectorAll("details")) Object.assign(entry, { name: "", open: true })
  const letters = []
  const walker = document.createTreeWalker(document.body, NodeFilter.SHOW_TEXT)
  for (let node; (node = walker.nextNode()); ) {
    if (!node.parentElement.checkVisibility() || node.parentElement.closest("textarea, del")) continue
    for (let at = 0; at < node.length; at++) letters.push({ node, at })
  }

  search(letters.map(({ node, at }) => node.data[at]).join(""), index => {
    const [{ node, at }, range] = [letters[index], new Range()]
    range.setStart(node, at)
    range.setEnd(node, at + 1)
    return { tag: node.parentElement.cloneNode().outerHTML, x: range.getBoundingClientRect().x }
  })

  // A field's letters have no boxes, so this looks for the point that puts the caret at one.
  for (const field of document.querySelectorAll("input, textarea")) {
    search(field.value, index => {
      const box = field.getBoundingClientRect()
      for (let y = box.top + 16; y < box.bottom; y += 12) {
        for (let x = box.left; x < box.right; x += 2) {
          const caret = document.caretPositionFromPoint(x, y)
          if (caret?.offsetNode === field && caret.offset === index) return { tag: field.localName, x }
        }
      }
      throw new Error(`letter ${index} of "${field.value}" isn't on the screen`)
    })
  }

  return found
}

const mistakes = []

// `expected` has samples that the screen must show. Any others that it shows are checked too.
async function checkScreen(name, tab, expected) {
  const found = await tab.run(measure, samples)
  for (const sample of expected) assert.ok(found.some(it => it.sample === sample), `${name} lacks ${sample}`)
  for (const { sample, tag, isOnTheRight } of found) {
    if (isOnTheRight !== startsOnTheRight(sample)) mistakes.push(`${name}, ${tag}: ${sample}`)
  }
}

async function check(openTab) {
  const [admin, tab] = [await signedIn("admin"), await openTab()]
  const department = await admin("groups/add", { kind: "department", name: "Sales" })
  const location = await admin("groups/add", { kind: "location", name: "Leeds" })
  const me = await admin("account/me")
  await admin("people/transfer", { id: me.id, change: { was: null, now: { department, location } } })
  await tab.visit("/")
  await tab.type("[name=email]", "admin@example.com")
  await tab.type("[name=password]", password)
  await tab.click("form .primary")
  await tab.waitFor("nav")

  async function checkAt(path, expected) {
    await tab.visit(path)
    await checkScreen(path, tab, expected)
  }

  await tab.visit("/publishing/new")
  await tab.type(".editor input", title)
  await tab.type("textarea", lines.join("\n"))
  await checkScreen("the editor", tab, lines)
  await tab.click(".editor .primary")
  await tab.waitFor(".wording")
  await checkScreen("the preview", tab, lines)
  await tab.click("article .primary")
  await tab.waitFor(".stats")
  await checkScreen("the report", tab, [title])

  const [{ id }] = await admin("reports/overview")
  const was = await admin("publishing/current", { id })
  assert.deepEqual([was.title, was.body], [title, lines.join("\n")])

  await checkAt("/", lines)
  await checkAt("/publishing", [title])
  await checkAt(`/people/${me.id}`, [title])
  await admin("board/acknowledge", { id, version: 1 })
  await checkAt("/", [title])

  const draft = await admin("drafts/add", { written: was })
  await checkAt("/publishing?shelf=drafts", [title])
  await checkAt(`/publishing/${draft}/edit`, lines)

  // Another tab quotes an unsaved revision, and so does a clash with a colleague's.
  await checkAt(`/publishing/${id}/revise`, lines)
  await tab.type("textarea", laterLines.join("\n"))
  await tab.type("[name=note]", note)
  await checkScreen("a revision", tab, [note, ...laterLines])
  const other = await openTab()
  await other.visit(`/publishing/${id}/revise`)
  await other.waitFor("form dd")
  await checkScreen("another tab", other, laterLines)

  // The title now runs the other way from most of the lines.
  await revise(admin, id, { title: laterTitle, body: laterLines.toReversed().join("\n") }, "substantial", note)
  await tab.click(".editor .primary")
  await tab.waitFor("form blockquote")
  await checkScreen("a clash", tab, [laterTitle, ...laterLines])

  // A note that can't be put back in its field is quoted in a notice.
  await tab.click("nav a")
  await tab.waitFor(".notice")
  await tab.visit(`/publishing/${id}/revise`)
  await tab.waitFor(".at-foot blockquote")
  await checkScreen("a quoted note", tab, [note])
  await checkAt(`/announcements/${id}`, samples)
  await checkAt("/", [laterTitle, ...laterLines])

  await revise(admin, id, { title }, "minor", note)
  await admin("archive/set_archived", { seen: { id, version: 3, archived_at: null }, is_archived: true })
  await checkAt("/publishing?shelf=archived", [title])

  assert.deepEqual(mistakes, [])
}

await withServer(() => withBrowser(check))
