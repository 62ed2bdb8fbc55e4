#!/usr/bin/env node
// Page tests can only drag with the left mouse button, so this tries the right one on the built page.
import assert from "node:assert/strict"
import { withSite } from "./support/chromium.mjs"

// This runs in the page.
async function today() {
  await settle()
  return document.querySelector(".today").textContent
}

async function drag(tab, handle, button) {
  const from = await tab.run(selector => middleOf(selector), handle)
  const to = { ...from, x: from.x + 40 }
  await tab.mouse("mousePressed", button, from)
  await tab.mouse("mouseMoved", button, to)
  await tab.mouse("mouseReleased", button, to)
}

await withSite(process.env.SITE, async open => {
  for (const handle of [".ruler", ".today time"]) {
    const tab = await open("20000", { width: 1280, height: 720, scheme: "light" }, handle)
    await drag(tab, handle, "right")
    assert.equal(await tab.run(today), "Sun Mar 14, 21:20", `the right button drags ${handle}`)
    await drag(tab, handle, "left")
    assert.notEqual(await tab.run(today), "Sun Mar 14, 21:20", `the left button doesn't drag ${handle}`)
    await tab.close()
  }
})
