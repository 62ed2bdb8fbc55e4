#!/usr/bin/env node
// In any window of at least 667 by 375 or 320 by 568, a card's name, days and buttons have to be in
// sight with its owl, and the card may not open scrolled. This tries more windows than page tests
// have time for, and each frame of a hop.
import assert from "node:assert/strict"
import { withSite } from "./support/chromium.mjs"

// These are the least sizes, and both sides of each place where the layout changes.
const widths = [320, 559, 560, 600, 601, 667, 900, 901, 1023, 1024, 1251, 1920]
const heights = [375, 500, 501, 568, 600, 601, 720, 841]
const isCovered = (width, height) => (width >= 667 && height >= 375) || (width >= 320 && height >= 568)

// The functions from here to `withSite` run in the page.
function outOfSight(when) {
  const box = selector => document.querySelector(selector).getBoundingClientRect()
  const isWithin = (a, b) => b.left <= a.left && a.right <= b.right && b.top <= a.top && a.bottom <= b.bottom
  const isUnder = (seen, cover) => {
    const over = box(cover)
    const [left, right] = [Math.max(seen.left, over.left), Math.min(seen.right, over.right)]
    const [top, bottom] = [Math.max(seen.top, over.top), Math.min(seen.bottom, over.bottom)]
    return left < right && top < bottom && !document.elementFromPoint((left + right) / 2, (top + bottom) / 2).closest(".owl")
  }
  const hidden = (parts, frame, covers) => all(parts).filter(part => {
    const seen = part.getBoundingClientRect()
    return !isWithin(seen, new DOMRect(0, 0, innerWidth, innerHeight))
      || !isWithin(seen, box(frame))
      || covers.some(cover => isUnder(seen, cover))
  })

  return [
    ...all(".inspector, .inspector *").filter(part => part.scrollTop > 0),
    ...hidden(".inspector :is(h2, [aria-label=Close], .standing, .try-buttons button)", ".inspector", [".transport"]),
    ...hidden(".owl[aria-pressed=true] svg", ".stage", [".inspector", ".transport", ".today time"]),
  ].map(part => `${when}: ${part.ariaLabel ?? part.textContent.slice(0, 20)}`)
}

function scrollCardToFoot() {
  for (const part of all(".inspector, .inspector *")) part.scrollTo(0, part.scrollHeight)
}

// The owls are the highest and the lowest, and cdn-2's card is the longest. The page begins as far
// from each as it can be, and a tap is on an owl that's only just in sight.
async function openCards() {
  const faults = []
  const open = async (how, from, step) => {
    scrollTo(0, from)
    scrollCardToFoot()
    step()
    await paint()
    faults.push(...outOfSight(how))
  }

  const foot = document.documentElement.scrollHeight
  await open("a link to cdn-2", 0, () => location.hash = "50000/cdn-2")
  await open("a link to web-1", foot, () => location.hash = "80640/web-1")
  await open("Show me", foot, () => press("Show me"))
  await open("Show me again", foot, () => press("Show me"))
  for (const [name, block] of [["web-1", "end"], ["cdn-4", "start"]]) {
    const owl = document.querySelector(`[data-server=${name}]`)
    await open(`a tap on ${name}`, 0, () => { owl.scrollIntoView({ block }); owl.click() })
  }

  return faults
}

// The owl is only just in sight at the top of the window, or as near to there as the page goes.
async function hop(link) {
  location.hash = link
  await paint()
  document.querySelector(".owl[aria-pressed=true]").scrollIntoView()
  scrollBy(0, 100)
  press("Reload now")
  const faults = []
  await waitUntilPaused(() => faults.push(...outOfSight(`a hop from #${link}`)))
  return faults
}

async function afterTurning() {
  await settle()
  return outOfSight("turning")
}

await withSite(process.env.SITE, async open => {
  const faults = []
  for (const hasTouch of [false, true]) {
    const tab = await open("0/web-1", { width: 1280, height: 720, scheme: "light", hasTouch })
    await tab.define(outOfSight, scrollCardToFoot)
    await tab.run(() => press("4×"))
    for (const [row, height] of heights.entries()) {
      for (const [column, width] of widths.entries()) {
        // A mouse and a finger take turns, since the one brings scrollbars and the other larger buttons.
        if (!isCovered(width, height) || (row > 0 && (row + column) % 2 !== Number(hasTouch))) continue
        const note = found => faults.push(...found.map(fault => `${width} by ${height}, touch ${hasTouch}, ${fault}`))
        await tab.resize(height, width)
        await tab.run(afterTurning)
        await tab.run(scrollCardToFoot)
        await tab.resize(width, height)
        if (width !== height) note(await tab.run(afterTurning))
        note(await tab.run(openCards))
        note(await tab.run(hop, column % 4 < 2 ? "50000/web-3" : "80640/cdn-4/80640.copy.cdn-4"))
      }
    }

    await tab.close()
  }

  assert.deepEqual([...new Set(faults)], [])
})
