#!/usr/bin/env node
// Checks that the page's marks show in a high-contrast theme, which a page test can't turn on. A
// mark shows if taking its class off changes the picture.
import { withTab } from "./support/chromium.mjs"

const sleeve = letter => `.crate .song-${"ABCDEF".indexOf(letter)}`
const [place, pencil, strike] = [1, 2, 3].map(index => `.segmented button:nth-child(${index})`)
const hint = ".toolbar .hint"

function check(isRight, fault) {
  if (isRight) return
  console.log(fault)
  process.exitCode = 1
}

// The theme is "light" or "dark" for forced colors, or else "usual".
function setTheme(tab, theme) {
  const features = [
    { name: "forced-colors", value: theme == "usual" ? "none" : "active" },
    { name: "prefers-color-scheme", value: theme == "dark" ? "dark" : "light" },
    { name: "prefers-reduced-motion", value: "reduce" },
  ]

  return tab.send("Emulation.setEmulatedMedia", { features })
}

async function shows(tab, selector, name) {
  const clip = await tab.run(selector => {
    window.marked = document.querySelector(selector)
    marked.scrollIntoView({ block: "nearest" })
    const { x, y, width, height } = marked.getBoundingClientRect()
    return { x: x - 4, y: y - 4, width: width + 8, height: height + 8, scale: 1 }
  }, selector)

  const pictures = []
  for (let turn = 0; turn < 2; turn++) {
    pictures.push((await tab.send("Page.captureScreenshot", { clip })).data)
    await tab.run(name => marked.classList.toggle(name), name)
  }

  return pictures[0] != pictures[1]
}

async function checkExamples(tab, theme) {
  async function expectMark(selector, name) {
    const isShown = await shows(tab, `${selector}.${name}`, name)
    check(isShown, `In the ${theme} theme, ${selector} doesn't look ${name}.`)
  }

  await setTheme(tab, theme)
  await tab.visit("?show=breakfast&tape=1")
  await tab.click(hint)
  await expectMark("#cell-2-1", "hinted")
  await expectMark(".remark", "cited")
  await tab.click(strike, sleeve("D"), "#cell-1-1")
  await expectMark("#cell-1-1 .ruling", "struck")
  await tab.click(place, sleeve("F"), "#cell-2-4", "#out-2", sleeve("C"), "#out-2")
  await expectMark("#out-2 .song-5", "wrong")
  const clashes = await tab.run(() => document.querySelectorAll(".ruling.wrong").length)
  check(clashes == 1, "C's Out is marked as clashing too.")
}

// Each element's classes, but for its song's color, as selectors that end in the class to try.
function classesOn(tab) {
  return tab.run(() => [...document.querySelectorAll("main *")].flatMap(element => {
    const names = [...element.classList].filter(name => !name.startsWith("song-")).sort()
    const others = name => names.filter(other => other != name)
    return names.map(name => [element.localName, ...others(name), name].join("."))
  }))
}

// These tell the player nothing more. A remark that names the record in hand has that title lit up,
// a primary button has its words, and `dark` only chooses colors.
const repeats = ["named", "primary", "dark"]

// Plays a tape with every kind of mistake, and then by hints. Whatever class comes up on the way,
// if it shows in the usual colors, it has to show in forced ones.
async function checkEveryMark(tab) {
  await tab.visit("?show=breakfast&tape=1")
  const tried = new Set(await classesOn(tab))

  async function play(...steps) {
    await tab.click(...steps)
    for (const selector of await classesOn(tab)) {
      const name = selector.split(".").pop()
      if (tried.has(selector) || repeats.includes(name)) continue
      tried.add(selector)
      await setTheme(tab, "usual")
      if (!await shows(tab, `main ${selector}`, name)) continue
      for (const theme of ["light", "dark"]) {
        await setTheme(tab, theme)
        const isShown = await shows(tab, `main ${selector}`, name)
        check(isShown, `In the ${theme} theme, ${selector} doesn't look ${name}.`)
      }
    }
  }

  await play(pencil, sleeve("D"), "#cell-1-3", strike, "#cell-3-3", "#in-1", "#out-6")
  await play(hint)
  await play(place, "#cell-3-3", "#cell-6-2")
  await play(hint)
  await play(sleeve("F"), "#cell-2-4", "#out-3", "#cell-4-1", "#in-5")
  while (await tab.run(hint => !document.querySelector(hint).disabled, hint)) {
    await play(hint)
    await play(".coach button")
  }

  for (const name of ["struck", "hinted", "cited", "revealed", "wrong", "broken", "trouble"]) {
    check([...tried].some(selector => selector.endsWith(`.${name}`)), `Nothing was ${name}.`)
  }
}

await withTab(process.env.SITE, async tab => {
  const size = { width: 1366, height: 768, deviceScaleFactor: 1, mobile: false }
  await tab.send("Emulation.setDeviceMetricsOverride", size)
  for (const theme of ["light", "dark"]) await checkExamples(tab, theme)
  await checkEveryMark(tab)
})
