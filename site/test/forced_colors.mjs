#!/usr/bin/env node
// Forced colors, as in Windows' high contrast, replace every background. This reads pictures of the
// built page, since a page test can't turn them on.
import assert from "node:assert/strict"
import { test } from "node:test"

import { withTab } from "./support/chromium.mjs"

const wheels = ["021", "3354", "0124531"]
const address = `/#${wheels.join("-")}_9.3.10_pentatonic_210_R4-12`
const sumAt = (beat) => wheels.reduce((sum, teeth) => sum + Number(teeth[beat % teeth.length]), 0)

// The least contrast that WCAG allows for a drawing, and for text.
const [visible, readable] = [3, 4.5]
const contrast = (one, other) => (Math.max(one, other) + 0.05) / (Math.min(one, other) + 0.05)

function setColors(tab, scheme, forced) {
  const features = [
    { name: "prefers-color-scheme", value: scheme },
    { name: "forced-colors", value: forced },
  ]
  return tab.command("Emulation.setEmulatedMedia", { features })
}

// Takes a picture, and gives the luminance of each pixel in each of the boxes, row by row.
async function look(tab, boxes) {
  await tab.resultOf("document.getAnimations().forEach((it) => it.cancel())")
  const { data } = await tab.command("Page.captureScreenshot")
  return tab.resultOf(`(async () => {
    const bytes = Uint8Array.from(atob("${data}"), (it) => it.charCodeAt(0))
    const picture = await createImageBitmap(new Blob([bytes]))
    const pen = new OffscreenCanvas(picture.width, picture.height).getContext("2d")
    pen.drawImage(picture, 0, 0)
    const linear = (it) => (it <= 10 ? it / 255 / 12.92 : ((it / 255 + 0.055) / 1.055) ** 2.4)
    return ${JSON.stringify(boxes)}.map(({ x, y, width, height }) => {
      const { data } = pen.getImageData(x, y, width, height)
      return Array.from({ length: data.length / 4 }, (_, i) =>
        0.2126 * linear(data[4 * i]) + 0.7152 * linear(data[4 * i + 1]) + 0.0722 * linear(data[4 * i + 2]))
    })
  })()`)
}

const boxesOf = (tab, selector) =>
  tab.resultOf(`[...document.querySelectorAll("${selector}")].map((it) => it.getBoundingClientRect().toJSON())`)

// How far each bar reaches up its box without a break, a little left of its middle.
async function barHeights(tab, boxes, paper) {
  const lines = await look(tab, boxes.map((box) => ({ ...box, x: box.x + box.width / 4, width: 1 })))
  return lines.map((line) => line.reverse().findIndex((it) => contrast(it, paper) < visible))
}

// The greatest difference that each match makes to any pixel of the picture.
async function contrastsOf(tab, selector) {
  const boxes = (await boxesOf(tab, selector)).filter((box) => box.height > 0)
  const setVisibility = (value) =>
    tab.resultOf(`document.querySelectorAll("${selector}").forEach((it) => it.style.visibility = "${value}")`)

  const shown = await look(tab, boxes)
  await setVisibility("hidden")
  const hidden = await look(tab, boxes)
  await setVisibility("")
  return shown.map((pixels, i) => Math.max(...pixels.map((it, at) => contrast(it, hidden[i][at]))))
}

// A selector for each kind of element that's nothing but a patch of solid color.
const findShapes = `[...new Set([...document.querySelectorAll("main :empty:not(input, svg *)")]
  .filter((it) => getComputedStyle(it).backgroundColor.startsWith("rgb("))
  .map((it) => [it.localName, ...it.classList].join(".")))]`

const withWholePage = (link, use) =>
  withTab(link, "", async (tab) => {
    await tab.resize(1280, 1700)
    await tab.wait(6)
    await use(tab)
  })

for (const [scheme, paper] of [["light", 1], ["dark", 0]]) {
  test(`the notes, the teeth and the marks can be seen in ${scheme} forced colors`, () =>
    withWholePage(address, async (tab) => {
      await setColors(tab, scheme, "active")

      // The strip has room for 13 steps, and a wheel's card for 8.
      const beats = (await boxesOf(tab, ".beat")).slice(0, 84)
      for (const [beat, height] of (await barHeights(tab, beats, paper)).entries()) {
        assert.equal(Math.round((height / beats[beat].height) * 13), sumAt(beat), `beat ${beat + 1}`)
      }

      const teeth = await boxesOf(tab, ".tooth")
      const heights = await barHeights(tab, teeth, paper)
      const drawn = heights.map((height, i) => Math.round((height / teeth[i].height) * 8) - 1)
      assert.equal(drawn.join(""), wheels.join(""))

      const numbers = (await boxesOf(tab, ".tooth span"))
        .map(({ x, y, width }) => ({ x: x + width / 2 - 5, y: y + 3, width: 10, height: 10 }))
      for (const pixels of await look(tab, numbers)) {
        assert.ok(contrast(Math.min(...pixels), Math.max(...pixels)) >= readable)
      }

      const arrowheads = ":is(.beat, .column):is(:nth-child(1), :nth-child(22)) .stray"
      for (const [marks, count] of [[".played", 24], [".missed svg", 3], [arrowheads, 4]]) {
        const seen = (await contrastsOf(tab, marks)).filter((it) => it >= visible)
        assert.equal(seen.length, count, marks)
      }
    }))

  test(`every shape that shows in ordinary colors shows in ${scheme} forced ones`, () =>
    withWholePage("/#L07-123-7040-00006_9..10.4_major_210_R7-12", async (tab) => {
      await setColors(tab, scheme, "none")
      const shapes = await tab.resultOf(findShapes)
      assert.ok(shapes.length >= 8, `only found ${shapes}`)
      const lost = []
      for (const shape of shapes) {
        await setColors(tab, scheme, "none")
        const ordinary = await contrastsOf(tab, shape)
        await setColors(tab, scheme, "active")
        const forced = await contrastsOf(tab, shape)

        // One that's faint on purpose may stay so, but no fainter than half as much.
        const least = (it) => (it >= visible ? visible : 1 + (it - 1) / 2)
        if (ordinary.some((it, i) => forced[i] < least(it))) lost.push(shape)
      }

      assert.deepEqual(lost, [])
    }))
}
