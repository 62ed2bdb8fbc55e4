// These run in the page. Every tab has them, so any function that a script runs there can call them.

export function all(selector) {
  return [...document.querySelectorAll(selector)]
}

export function press(label) {
  all("button").find(button => (button.ariaLabel ?? button.textContent) === label).click()
}

export function middleOf(selector) {
  const { x, y, width, height } = document.querySelector(selector).getBoundingClientRect()
  return { x: x + width / 2, y: y + height / 2 }
}

export function colorOf(element) {
  const [red, green, blue] = getComputedStyle(element).color.match(/[\d.]+/g).map(Number)
  return { red, green, blue }
}

// A frame's callbacks come before it's painted, so this waits until they've all run.
export function paint() {
  return new Promise(resolve => requestAnimationFrame(() => setTimeout(resolve)))
}

// The stage is drawn, then measured, and then drawn again to fit, which can take a frame each.
export async function settle() {
  for (let frame = 0; frame < 3; frame++) await paint()
}

export async function waitFor(selector) {
  while (!document.querySelector(selector)) await paint()
  await settle()
}

export async function waitUntilPaused(afterEachFrame = () => {}) {
  do {
    await paint()
    afterEachFrame()
  } while (document.querySelector(".play").textContent === "Pause")
}
