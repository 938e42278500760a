#!/usr/bin/env node
// Whichever search meets a stalled connection, it has its answer in ten seconds, and later ones
// don't wait.
import { setTimeout as sleep } from "node:timers/promises"
import { becomes, check, never, trio } from "./support/chromium.mjs"

await check("the list comes in time, though edits keep starting it afresh", async browser => {
  browser.searchScript = never
  const window = await browser.open("/?crown=1")
  await window.click("Studio")
  for (const label of ["Add a flier", "Remove a flier"]) {
    await sleep(2500)
    await window.click(label)
  }

  await window.shows(".count", ["15 crowns"], 5)
  await window.click("Add a flier")
  await becomes(async () => /^\d+ crowns$/.test(await window.texts(".count")), true, 2)
})

await check("a shuffle comes in time, and then a hint", async browser => {
  browser.searchScript = never
  const window = await browser.open("/?crown=1")
  await window.blink(4)
  await window.click("Shuffle")
  await window.shows(".advice", ["This crown comes from the studio."], 10)
  await window.click("Hint")
  const [par] = await window.texts(".tally div:nth-child(3) dd")
  const distance = async () => /is (\d+) blinks? away/.exec(await window.texts(".status-line"))?.[1]
  await becomes(distance, par, 2)
})

await check("a link is tested in time, though requests are dropped after a stall", async browser => {
  browser.searchScript = never
  const window = await browser.open(trio)
  await window.shows(".request h2", ["Trio"], 10)
  for (let drops = 0; drops < 2; drops++) {
    browser.server.closeAllConnections()
    await sleep(500)
  }

  await window.click("Studio")
  await becomes(async () => /^\d+ crowns$/.test(await window.texts(".count")), true, 2)
})
