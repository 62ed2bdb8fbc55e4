#!/usr/bin/env node
// Page tests can't see the last try's color, a scrollbar that it brings, or what a screen reader is
// told of, so this reads those from the built page.
import assert from "node:assert/strict"
import { withSite } from "./support/chromium.mjs"

const presses = [
  { link: "69500/shop-3", label: "Copy now", isRed: false },
  { link: "20000/mx-2", label: "Copy now", isRed: true },
  { link: "50000/cdn-2", label: "Reload now", isRed: true },
  { link: "50000/cdn-2", label: "Fix the cause", isRed: false },
  { link: "80640/cdn-4", label: "Reload now", isRed: true },
]

// In the first, the line makes a long card scroll. The second has the log under the card.
const screens = [{ width: 1024, height: 720, scheme: "light" }, { width: 1440, height: 900, scheme: "dark" }]

// The functions from here to `withSite` run in the page.
async function firstButtons() {
  await settle()
  return all("#copy-now, #reload-now").map(button => button.getBoundingClientRect().toJSON())
}

async function lineAfter(label) {
  const status = document.querySelector(".last-try[role=status]")
  let isAnnounced = false
  new MutationObserver(() => isAnnounced = true).observe(status, { subtree: true, childList: true, characterData: true })
  press(label)
  await waitUntilPaused()

  const reds = [...status.querySelectorAll("*")].map(part => {
    const { red, green, blue } = colorOf(part)
    return red > Math.max(green, blue) + 80
  })
  return { isAnnounced, reds: [...new Set(reds)] }
}

await withSite(process.env.SITE, async open => {
  for (const screen of screens) {
    for (const { link, label, isRed } of presses) {
      const where = `after "${label}" at #${link}, ${screen.width} wide`
      const tab = await open(link, screen)
      const before = await tab.run(firstButtons)
      assert.deepEqual(await tab.run(lineAfter, label), { isAnnounced: true, reds: [isRed] }, `the line is wrong ${where}`)
      assert.deepEqual(await tab.run(firstButtons), before, `the buttons moved ${where}`)
      await tab.close()
    }
  }

  const tab = await open("69500/shop-3/69500.copy.shop-3", screens[0])
  assert((await tab.run(lineAfter, "Copy now")).isAnnounced, "a try that reads as the last did isn't announced")
})
