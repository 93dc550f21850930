#!/usr/bin/env node
// A page test's full storage refuses every write. A real browser's still lets a short song replace
// a longer one, when it has no room to put that one on the list.
import assert from "node:assert/strict"
import { test } from "node:test"

import { withTab } from "./support/chromium.mjs"

const own = JSON.stringify("621-3354-0124531__pentatonic_210")

const fillStorage = `
  localStorage.song = ${JSON.stringify(own)}
  let filler = ""
  for (let size = 1 << 23; size >= 1; size >>= 1) {
    try {
      localStorage.filler = filler + "x".repeat(size)
      filler = localStorage.filler
    } catch {}
  }`

test("the saved song isn't replaced until there's room for it on the list", () =>
  withTab("/#70-123__minor_100", fillStorage, async (tab) => {
    async function storedAfter(label) {
      await tab.click(label)
      await tab.wait(0.1)
      return tab.resultOf("[localStorage.song, localStorage.earlier_songs ?? null]")
    }

    assert.deepEqual(await storedAfter("Lock the red wheel"), [own, null])
    assert.deepEqual(await storedAfter("Lock the gold wheel"), [own, null])
    await tab.resultOf("delete localStorage.filler")
    assert.deepEqual(await storedAfter("Lock the red wheel"), [
      JSON.stringify("70-L123__minor_100"),
      JSON.parse(own),
    ])
  }))
