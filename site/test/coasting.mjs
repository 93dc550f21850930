#!/usr/bin/env node
// A page coasts after a quick swipe, and a finger that stops it looks just like a tap. A page test's
// swipes don't coast, and a real one's timing can't be relied on. So the touches here are real, and
// the page is sent what Chromium sends it meanwhile: a scroll, with no scrollend.
import assert from "node:assert/strict"
import { test } from "node:test"

import { withTab } from "./support/chromium.mjs"

const announceScroll = `
  let announced = []
  addEventListener("pointerdown", () => {
    for (const name of announced) document.dispatchEvent(new Event(name))
  }, true)`

for (const control of [".paint-gold .teeth", "[type=range]", ".roll .grid"]) {
  test(`a finger that stops the page on ${control} isn't a tap, but the next one is`, () =>
    withTab("/", announceScroll, async (tab) => {
      async function isSavedAfterTap(events) {
        const point = await tab.resultOf(`{
          announced = ${JSON.stringify(events)}
          const element = document.querySelector("${control}")
          element.scrollIntoView({ block: "center", behavior: "instant" })
          const { left, top } = element.getBoundingClientRect();
          ({ x: left + 10, y: top + 10 })
        }`)
        await tab.command("Input.dispatchTouchEvent", { type: "touchStart", touchPoints: [point] })
        await tab.command("Input.dispatchTouchEvent", { type: "touchEnd", touchPoints: [] })
        await tab.wait(1)
        return tab.resultOf(`"song" in localStorage`)
      }

      assert.equal(await isSavedAfterTap(["scroll"]), false)
      assert.equal(await isSavedAfterTap(["scroll", "scrollend"]), true)
    }))
}
