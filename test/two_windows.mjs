#!/usr/bin/env node
// A real browser takes a few milliseconds to tell one window what another has saved.
import assert from "node:assert/strict"
import { blinkCount, check, trio } from "./support/chromium.mjs"

// Scrambles differ in length, so this has a page's next save wait for an agreed time.
function holdSavesUntil(time) {
  const setItem = Storage.prototype.setItem
  Storage.prototype.setItem = function (key, text) {
    while (key.includes("crown-of-butterflies") && Date.now() < time);
    setItem.call(this, key, text)
  }
}

// Blinks once on each crown, in a window of its own, so that they're saved at the same instant.
// Then it reloads the windows.
async function blinkTogether(browser, ...crowns) {
  const windows = []
  for (const [address, place] of crowns) {
    windows.push(await browser.open(address))
    await windows.at(-1).turnTo(place)
  }

  const time = Date.now() + 6000
  for (const window of windows) await window.run(holdSavesUntil, time)
  for (const window of windows) await window.click("Blink")
  for (const window of windows) await window.shows(blinkCount, ["1"])
  for (const [at, window] of windows.entries()) await window.visit(crowns[at][0])
  return windows
}

await check("two studio portraits that are won at once are both kept", async browser => {
  const [window] = await blinkTogether(
    browser,
    ["/?from=WWWWWWW&flock=BOG&to=BWWWWWO&title=A", 1],
    ["/?from=WWWWWWW&flock=BOP&to=BWWWWWO&title=C", 1],
  )

  await window.click("Album")
  await window.shows(".album header p", ["2 portraits, 6 stars"], 5)
  assert.deepEqual((await window.texts(".earned text:first-child")).sort(), ["A", "C"])
})

await check("the blinks of two crowns that are made at once are both kept", async browser => {
  const windows = await blinkTogether(browser, [trio, 3], [trio.replace("BOG", "BGO"), 1])
  for (const [at, flock] of ["WOW", "WWO"].entries()) {
    await windows[at].shows(blinkCount, ["1"], 5)
    assert.equal(await windows[at].letters(".perched"), "BWWGWWW")
    assert.equal(await windows[at].letters(".flying"), flock)
  }
})
