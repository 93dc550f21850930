#!/usr/bin/env node
// A link that can't be copied has to be read off its notice. A page test can't deny the clipboard.
import assert from "node:assert/strict"
import { test } from "node:test"

import { withTab } from "./support/chromium.mjs"

const denyClipboard = `
  let isDenied = true
  navigator.clipboard.writeText = async () => {
    if (isDenied) throw new DOMException("Write permission denied.", "NotAllowedError")
  }`

const readNotices = `[...document.querySelectorAll(".toast")].map((notice) => {
  const contents = new Range()
  contents.selectNodeContents(notice)
  const frame = notice.getBoundingClientRect()
  const isInside = (box) =>
    box.left >= Math.max(frame.left, 0) && box.right <= Math.min(frame.right, innerWidth) &&
    box.top >= Math.max(frame.top, 0) && box.bottom <= Math.min(frame.bottom, innerHeight)
  const buttons = [...notice.querySelectorAll("button")].filter((it) => it.checkVisibility())
  getSelection().selectAllChildren(notice)
  return {
    code: getSelection().toString().match(/http:\\S*#(\\S*)/)?.[1] ?? null,
    isInView: [frame, ...contents.getClientRects()].every(isInside),
    buttons: buttons.length,
  }
})`

const oneNotice = (code) => [{ code, isInView: true, buttons: 1 }]

async function noticesAfter(tab, labels) {
  for (const label of labels) {
    await tab.click(label)
    await tab.wait(0.1)
  }

  // By then, any notice that goes by itself has gone.
  await tab.wait(12)
  await tab.resultOf("document.getAnimations().forEach((it) => it.cancel())")
  return tab.resultOf(readNotices)
}

const threeCopies = Array(3).fill("Copy link")
const odeToJoy = "23-54533-223562302112_9.9.10.11.11.10.9.8.7.7.8.9.9.8.8_major_210"
const longLink = "01234567-01234567-012345670123-012345670123_10.11.12.13.14.15.16.17.18.10.11.12.13.14.15.16.17.18.10.11.12.13.14.15_pentatonic_420_R10-28_B6930_H"

for (const [width, height] of [[1280, 800], [360, 740]]) {
  for (const code of [odeToJoy, longLink]) {
    test(`at ${width}, a link of ${code.length} characters is in one notice, which can be closed`, () =>
      withTab(`/#${code}`, denyClipboard, async (tab) => {
        await tab.resize(width, height)
        assert.deepEqual(await noticesAfter(tab, threeCopies), oneNotice(code))
        assert.deepEqual(await noticesAfter(tab, ["Dismiss"]), [])
      }))
  }
}

test("the notice has the latest link, whatever its length and the window's size, until one is copied", () =>
  withTab("/", denyClipboard, async (tab) => {
    const windows = [[320, 568], [360, 740], [740, 360], [768, 1024], [1280, 800]]
    for (const [turn, size] of [2, 12, 5, 12, 9, 12, 3, 12, 7, 12].entries()) {
      const wheels = Array(Math.ceil(size / 3)).fill(`L${"7".repeat(size)}`).join("-")
      const phrase = Array(2 * size).fill(10 + turn).join(".")
      const code = `${wheels}_${phrase}_pentatonic_420_R10-28_B6930_H`
      await tab.resize(...windows[turn % windows.length])
      await tab.resultOf(`location.hash = "${code}"`)
      await tab.wait(0.1)
      assert.deepEqual(await noticesAfter(tab, ["Copy link"]), oneNotice(code))
    }

    await tab.resultOf("isDenied = false")
    assert.deepEqual(await noticesAfter(tab, ["Copy link"]), [])
  }))
