#!/usr/bin/env node
// The search's script never comes, and a studio crown is being opened from a link or the album.
// The simulated browser has no workers, so this needs a real one.
import assert from "node:assert/strict"
import { setTimeout as sleep } from "node:timers/promises"
import { becomes, check, never, trio } from "./support/chromium.mjs"

await check("Play again goes on by itself, and Shuffle doesn't wait again", async browser => {
  const window = await browser.open(trio)
  await window.blink(3, 3, 2)
  await window.visit("/?crown=1")
  browser.searchScript = never
  for (const label of ["Album", "See Trio, 3 stars", "Play again"]) await window.click(label)
  await window.shows(".request h2", ["Trio"], 10)
  await window.shows(".tally dd", ["4 of 7", "0", "3"], 0)
  await window.blink(3, 3, 2)
  await window.click("Shuffle")
  await becomes(() => window.letters(".flying"), "BGO", 2)
})

await check("a link to a crown that can't be made is still refused", async browser => {
  browser.searchScript = never
  const window = await browser.open("/?from=WWWWWWW&flock=BOG&to=BBBBBBB")
  await window.shows(".request h2", ["No. 1 First Light"], 10)
  assert.match((await window.texts(".toast")).join(), /can't be made from its riverbank/)
})

await check("a link is tested in time, though requests are dropped after a stall", async browser => {
  browser.searchScript = never
  const window = await browser.open(trio)
  await window.shows(".request h2", ["Trio"], 10)
  for (let drops = 0; drops < 2; drops++) {
    browser.server.closeAllConnections()
    await sleep(500)
  }

  await window.click("Studio")
  await becomes(async () => /^\d+ crowns$/.test(await window.texts(".count")), true, 2)
})
