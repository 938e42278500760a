#!/usr/bin/env node
// The search's script never comes, and the player asks for the studio's list, a shuffle or a hint.
// The first search has its answer in ten seconds, and later ones don't wait.
import { setTimeout as sleep } from "node:timers/promises"
import { becomes, check, never } from "./support/chromium.mjs"

await check("the list comes in time, though edits keep starting it afresh", async browser => {
  browser.searchScript = never
  const window = await browser.open("/?crown=1")
  await window.click("Studio")
  for (const label of ["Add a flier", "Remove a flier"]) {
    await sleep(2500)
    await window.click(label)
  }

  await window.shows(".count", ["15 crowns"], 5)
  await window.click("Add a flier")
  await becomes(async () => /^\d+ crowns$/.test(await window.texts(".count")), true, 2)
})

await check("a shuffle comes in time, and then a hint", async browser => {
  browser.searchScript = never
  const window = await browser.open("/?crown=1")
  await window.blink(4)
  await window.click("Shuffle")
  await window.shows(".advice", ["This crown comes from the studio."], 10)
  await window.click("Hint")
  const [par] = await window.texts(".tally div:nth-child(3) dd")
  const distance = async () => /is (\d+) blinks? away/.exec(await window.texts(".status-line"))?.[1]
  await becomes(distance, par, 2)
})
