#!/usr/bin/env node
// Page tests can't see colors, so this reads the card's styles from the built page.
import assert from "node:assert/strict"
import { withSite } from "./support/chromium.mjs"

const standings = {
  "Up to date": "8819/api-1",
  "Renewal blocked": "33000/api-1",
  "Waiting its turn": "33720/api-2",
  "Straggling": "28680/shop-3",
  "Under a week left": "57420/mx-2",
  "Down": "69500/shop-3",
}

// This runs in the page.
function readStanding() {
  return all(".standing > *").map(element => {
    const { red, green, blue } = colorOf(element)
    return { text: element.textContent, isGreen: green > Math.max(red, blue) + 20 }
  })
}

await withSite(process.env.SITE, async open => {
  for (const scheme of ["light", "dark"]) {
    for (const [label, link] of Object.entries(standings)) {
      const tab = await open(link, { width: 1280, height: 720, scheme })
      const [timeLeft, standing] = await tab.run(readStanding)
      assert.equal(standing.text, label)
      for (const { text, isGreen } of [timeLeft, standing]) {
        assert.equal(isGreen, label === "Up to date", `"${text}" is the wrong color at #${link}, in ${scheme} mode`)
      }

      await tab.close()
    }
  }
})
