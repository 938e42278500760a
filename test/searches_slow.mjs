#!/usr/bin/env node
// On a working connection, the page leaves a search to its worker, however long that takes.
import assert from "node:assert/strict"
import { becomes, check, trio } from "./support/chromium.mjs"

// This has the worker spend this long on each job that has a riverbank in it. The others' bytes
// are all zero.
const slowed = (script, seconds) => `
  addEventListener("message", ({ data }) => {
    const until = Date.now() + ${seconds * 1000}
    if (/:[1-9]/.test(JSON.stringify(data))) while (Date.now() < until);
  });
  ${script}`

// The page would have the list in a moment, if it made the search itself.
async function expectListFromWorker(window, seconds) {
  const began = Date.now()
  await window.click("Studio")
  await becomes(async () => /^\d+ crowns$/.test(await window.texts(".count")), true)
  assert.ok(Date.now() - began >= seconds * 1000, "the page made the search itself")
}

await check("a slow search is waited for, even behind another on one core", async browser => {
  browser.searchScript = script => slowed(script, 10)
  const window = await browser.open("/")
  await window.send("Emulation.setHardwareConcurrencyOverride", { hardwareConcurrency: 1 })
  await window.visit(trio)

  // Trio's hint is now being looked for.
  await window.shows(".request h2", ["Trio"])
  await expectListFromWorker(window, 15)
})

await check("searches go back to the worker once a stalled script has come", async browser => {
  const { promise: released, resolve: release } = Promise.withResolvers()
  browser.searchScript = script => released.then(() => slowed(script, 2))
  const window = await browser.open(trio)
  await window.shows(".request h2", ["Trio"], 10)
  release()
  await window.blink(3)
  await expectListFromWorker(window, 2)
})
