#!/usr/bin/env node
// Forced colors take away every background, and page tests can't turn them on. So this hides each
// part of the built page's stage in turn, and looks at which pixels that changes.
import assert from "node:assert/strict"
import { withSite } from "./support/chromium.mjs"

// The functions from here to `openStage` run in the page.

// The rows of a screenshot's pixels in a box, as the luminances that WCAG takes ratios of.
async function luminances(png, { x, y, width, height }) {
  const picture = await createImageBitmap(new Blob([Uint8Array.from(atob(png), letter => letter.charCodeAt(0))]))
  const [columns, rows] = [Math.round(width), Math.round(height)]
  const canvas = new OffscreenCanvas(columns, rows).getContext("2d")
  canvas.drawImage(picture, -Math.round(x), -Math.round(y))
  const { data } = canvas.getImageData(0, 0, columns, rows)
  const linear = at => data[at] <= 10 ? data[at] / 3294.6 : ((data[at] / 255 + 0.055) / 1.055) ** 2.4
  const luminance = at => 0.2126 * linear(at) + 0.7152 * linear(at + 1) + 0.0722 * linear(at + 2) + 0.05
  return Array.from({ length: rows }, (_, row) => Array.from({ length: columns }, (_, column) => luminance(4 * (row * columns + column))))
}

// An old ribbon begins off the stage's left edge, in any colors.
function boxes(selector) {
  const edge = document.querySelector("#stage").getBoundingClientRect().left
  return all(selector).map(part => {
    const { left, right, top, height } = part.getBoundingClientRect()
    return new DOMRect(Math.max(left, edge), top, right - Math.max(left, edge), height).toJSON()
  })
}

// A selector for each kind of part that has a background. A lane's and an ending's are only its wash.
function paintedKinds() {
  const isPainted = ({ backgroundColor, backgroundImage }) => backgroundColor !== "rgba(0, 0, 0, 0)" || backgroundImage !== "none"
  const parts = all("#stage :not(.lane, .ending)").filter(part => isPainted(getComputedStyle(part)))
  return [...new Set(parts.map(part => `#stage ${[part.localName, ...part.classList].join(".")}`))]
}

// What's inside the parts stays, so that it can't stand in for them.
function setHidden(selector, isHidden) {
  for (const part of all(selector)) {
    part.style.visibility = isHidden ? "hidden" : ""
    for (const child of part.children) child.style.visibility = isHidden ? "visible" : ""
  }
}

async function differences(shown, hidden, box) {
  const [before, after] = [await luminances(shown, box), await luminances(hidden, box)]
  return before.map((row, y) => row.map((pixel, x) => Math.max(pixel / after[y][x], after[y][x] / pixel) >= 3))
}

async function contrastIn(png, box) {
  const pixels = (await luminances(png, box)).flat()
  return Math.max(...pixels) / Math.min(...pixels)
}

async function openStage(open, link, scheme, hasForcedColors = true) {
  const tab = await open(link, { width: 1280, height: 720, scheme, hasForcedColors })
  await tab.define(luminances)
  return tab
}

const picture = async tab => (await tab.screenshot()).toString("base64")

// For each of the parts, the rows of its pixels, which are true where it stands out by 3 to 1.
async function marks(tab, selector) {
  const shown = await picture(tab)
  await tab.run(setHidden, selector, true)
  const hidden = await picture(tab)
  await tab.run(setHidden, selector, false)
  const found = []
  for (const box of await tab.run(boxes, selector)) found.push(await tab.run(differences, shown, hidden, box))
  return found
}

const share = flags => flags.filter(Boolean).length / flags.length

// Whatever has a background in ordinary colors has to leave a mark in forced ones, whatever it is.
// The moments have a ribbon unrolling, an outage going on, and one that's over.
async function expectNothingLost(open) {
  const lost = new Set()
  for (const link of ["42200/mx-2", "69500/shop-3", "87840/cdn-4"]) {
    const ordinary = await openStage(open, link, "light", false)
    const kinds = await ordinary.run(paintedKinds)
    assert(kinds.includes("#stage div.cloth"))
    await ordinary.close()
    for (const scheme of ["light", "dark"]) {
      const tab = await openStage(open, link, scheme)
      for (const kind of kinds) {
        if ((await marks(tab, kind)).some(rows => share(rows.flat()) < 0.05)) lost.add(`${kind} in ${scheme}`)
      }

      await tab.close()
    }
  }

  assert.deepEqual([...lost], [])
}

async function expectRibbonsSeen(tab, scheme) {
  const ribbons = await marks(tab, ".cloth")
  assert.equal(ribbons.length, 10)
  for (const rows of ribbons) {
    assert(share(rows[0].map((_, x) => rows.some(row => row[x]))) > 0.95, `a ribbon can't be seen in ${scheme}`)
    assert(share(rows.map(row => row.slice(-9).includes(true))) > 0.8, `a ribbon has no end in ${scheme}`)
  }
}

async function expectOutageSeen(tab, scheme) {
  const [stripe] = await marks(tab, ".gap")
  assert(share(stripe.flat()) > 0.3, `the outage can't be seen in ${scheme}`)
}

// The line goes behind the ribbons, their words and the owls, in any colors.
async function expectTodayInEachLane(tab, scheme) {
  const [[line], [{ top, left, right }]] = [await marks(tab, ".today"), await tab.run(boxes, ".today")]
  const covers = (await tab.run(boxes, ".ribbon, .ending, .owl")).filter(cover => cover.left < right && left < cover.right)
  for (const lane of await tab.run(boxes, ".lane")) {
    const spans = (box, y) => box.top <= top + y && top + y < box.bottom
    const rows = line.filter((_, y) => spans(lane, y) && !covers.some(cover => spans(cover, y)))
    assert(share(rows.map(row => row.includes(true))) > 0.8, `today's line misses a lane in ${scheme}`)
  }
}

// A date's box is trimmed to keep the ribbon's own edges out of it.
async function expectDatesReadable(tab, scheme) {
  const shown = await picture(tab)
  for (const box of await tab.run(boxes, ".expiry")) {
    const words = { ...box, y: box.y + 2, width: box.width - 14, height: box.height - 4 }
    assert(await tab.run(contrastIn, shown, words) >= 4.5, `a date can't be read in ${scheme}`)
  }
}

await withSite(process.env.SITE, async open => {
  await expectNothingLost(open)
  for (const scheme of ["light", "dark"]) {
    const tab = await openStage(open, "69500/shop-3", scheme)
    await expectRibbonsSeen(tab, scheme)
    await expectOutageSeen(tab, scheme)
    await expectTodayInEachLane(tab, scheme)
    await expectDatesReadable(tab, scheme)
    await tab.close()
  }
})
