#!/usr/bin/env node
// Page tests can't refuse a write to the clipboard, so this does it to the built page. The message is
// then the only place that has the link, so it has to stay until it's closed.
import assert from "node:assert/strict"
import { setTimeout as sleep } from "node:timers/promises"
import { withSite } from "./support/chromium.mjs"

const fragment = "69500/shop-3/30000.reload.shop-3"

// The functions from here to `withSite` run in the page.
async function askForLink() {
  press("Link to this moment")
  await waitFor(".toast")
}

function messages() {
  return all(".toast").map(toast => toast.innerText.trim())
}

async function closeMessage() {
  document.querySelector(".toast button").click()
  for (let frame = 0; frame < 300 && document.querySelector(".toast"); frame++) await paint()
}

await withSite(process.env.SITE, async open => {
  const tab = await open(fragment, { width: 1280, height: 720, scheme: "light" })
  await tab.refuseClipboard()
  await tab.run(askForLink)
  const link = `${await tab.run(() => location.origin)}/#${fragment}`
  const message = `The browser wouldn't copy it. The link is ${link}\n×`
  assert.deepEqual(await tab.run(messages), [message])
  await sleep(10_000)
  assert.deepEqual(await tab.run(messages), [message])
  await tab.run(closeMessage)
  assert.deepEqual(await tab.run(messages), [])
})
