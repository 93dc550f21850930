#!/usr/bin/env node
// Runs a request of the largest size through the built page, on a real worker. It has four wheels,
// 24 leaping notes, a range that they don't keep to, and the longest length.
import assert from "node:assert/strict"
import { test } from "node:test"
import { setTimeout as delay } from "node:timers/promises"

import { withTab } from "./support/chromium.mjs"

const wheels = "501260010105-0715067722-3271042-0521156564"
const phrase = "23.20.7.7.8.17.17.14.23.7.9.20.20.13.21.22.23.18.24.22.9.25.6.16"

// A few seconds are expected, and the rest is for a slow or busy machine.
const timeLimitMs = 30_000

test("the largest fits end in time, and the train plays on meanwhile", (t) =>
  withTab(`/#${wheels}_${phrase}_major_420_R8-22_B6930`, "", async (tab) => {
    const shown = (selector) =>
      tab.resultOf(`[...document.querySelectorAll("${selector}")].map((it) => it.textContent).join()`)

    await tab.click("Play")
    for (const button of ["Fit the wheels", "Another fit"]) {
      const before = await shown(".teeth")
      const places = new Set()
      const start = Date.now()
      await tab.click(button)
      do {
        places.add(await shown(".position > span"))
        await tab.wait(0.15)
        await delay(50)
        assert.ok(Date.now() - start < timeLimitMs, `${button} took too long`)
      } while (await shown("[aria-busy=true]"))

      t.diagnostic(`${button} took ${Date.now() - start} ms`)
      assert.notEqual(await shown(".teeth"), before)
      assert.ok(places.size > 1, "the train stood still")
    }
  }))
