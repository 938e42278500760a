#!/usr/bin/env node
// A browser that's killed loses its last saves, and the page gets them back only after it opens.
import { rmSync } from "node:fs"
import { setTimeout as sleep } from "node:timers/promises"
import { check } from "./support/chromium.mjs"

await check("after a crash, the bare address comes to the half-made crown", async browser => {
  let window = await browser.open("/")
  for (let won = 0; won < 2; won++) {
    await window.blink(4)
    await window.click("Next crown")
  }

  await window.blink(4)
  await sleep(1000)
  await browser.kill()

  // How much had reached the disk depends on timing, so this makes it the worst case.
  rmSync(`${browser.profile}/Default/Local Storage`, { recursive: true })
  browser.start()
  window = await browser.open("/")
  await window.shows(".request h2, .tally dd", ["No. 3 Twins", "6 of 7", "1", "2"], 2)
})
