#!/usr/bin/env node
// A moment has to look the same however it's reached. Page tests can't see colors, and they finish
// every CSS animation before they look, so this compares the built page's pixels on the real clock.
import assert from "node:assert/strict"
import { mkdir, writeFile } from "node:fs/promises"
import { withSite } from "./support/chromium.mjs"

// Each is tall enough to show the whole page.
const screens = [{ width: 1440, height: 1000, scheme: "light" }, { width: 390, height: 1900, scheme: "dark" }]

// These are the starts of chapters, where playing can stop on the minute. Colors change in the hours
// before each: an owl turns yellow, then a lane turns red, and then it recovers and a ribbon fades.
// In the last, tries have saved cdn-4 in its last hours, and it has reloaded again in mid-hop.
const moments = [
  { time: "Sat Mar 20, 22:00", hour: 478, rest: "shop-3" },
  { time: "Sat Apr 17, 22:00", hour: 1150, rest: "shop-3" },
  { time: "Mon Apr 19, 15:00", hour: 1191, rest: "shop-3" },
  { time: "Thu Apr 29, 03:00", hour: 1419, rest: "cdn-4/84900.copy.cdn-4,84900.reload.cdn-4,85000.reload.cdn-4" },
]
const hoursPlayed = 7
const lastHour = 1464

// The functions from here to `look` run in the page.
function pauseAtChapters() {
  document.querySelector("[role=switch]").click()
}

async function scrub(hour) {
  const slider = document.querySelector(".scrubber input")
  slider.value = hour

  // Until "change", the page takes the thumb to be held, and doesn't move it.
  for (const name of ["input", "change"]) slider.dispatchEvent(new Event(name, { bubbles: true }))
  await paint()
}

async function play() {
  press("Play")
  await waitUntilPaused()
}

// Whatever is moving by the viewer's clock, or is set to when its style next changes.
async function timedParts() {
  await settle()
  const isTimed = element => [null, "::before", "::after"].some(part => {
    const style = getComputedStyle(element, part)
    return style.animationName !== "none" || /[1-9]/.test(style.transitionDuration + style.transitionDelay)
  })
  const timed = [
    ...document.getAnimations().map(animation => animation.effect.target),
    ...all("*").filter(element => element instanceof SVGAnimationElement || isTimed(element)),
  ]
  return [...new Set(timed.map(element => [element.localName, ...element.classList].join(".")))]
}

async function look(tab) {
  assert.deepEqual(await tab.run(timedParts), [])
  return { time: await tab.run(() => document.querySelector(".today").textContent), pixels: await tab.screenshot() }
}

async function expectSame(seen, linked, how) {
  assert.equal(seen.time, linked.time)
  if (seen.pixels.equals(linked.pixels)) return
  await mkdir("tmp/screenshots", { recursive: true })
  await writeFile("tmp/screenshots/linked.png", linked.pixels)
  await writeFile("tmp/screenshots/reached.png", seen.pixels)
  assert.fail(`${linked.time} looks different when it's ${how}. Both pictures are in tmp/screenshots.`)
}

await withSite(process.env.SITE, async open => {
  for (const screen of screens) {
    for (const { time, hour, rest } of moments) {
      const tab = await open(`${hour * 60}/${rest}`, screen)
      await tab.run(pauseAtChapters)
      const linked = await look(tab)
      assert.equal(linked.time, time)
      assert.equal(await tab.run(() => document.documentElement.scrollHeight), screen.height)

      for (const [how, from] of [["jumped to", 0], ["rewound to", lastHour], ["played to", hour - hoursPlayed]]) {
        await tab.run(scrub, from)
        assert(!(await look(tab)).pixels.equals(linked.pixels), "another moment looks the same")
        await tab.run(how === "played to" ? play : scrub, hour)
        await expectSame(await look(tab), linked, how)
      }

      await tab.close()
    }
  }
})
