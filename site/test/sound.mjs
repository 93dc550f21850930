#!/usr/bin/env node
// Listens to the built page. A page test stops at the Speaker port, so this covers the rest of the
// way: it records what Web Audio puts out, and works out the pitches from the samples.
import assert from "node:assert/strict"
import { readFileSync } from "node:fs"
import { test } from "node:test"

import { withTab } from "./support/chromium.mjs"

const recorder = readFileSync(new URL("support/recorder.js", import.meta.url), "utf8")
const rate = 44100

// Four wheels whose sums are 0 3 5 9 13 17 24 28, from the lowest note to the highest. None is an
// overtone of the one before, which would blur where it begins.
const climb = "/#01234567-01123467-01123457-00123477__pentatonic_120"
const climbPitches = [48, 55, 60, 69, 79, 88, 105, 115]
const beatSeconds = 0.5
const firstNoteSeconds = 0.04

// Opens the page, takes some steps, and returns each ear's samples from when it first woke.
function listen(address, steps) {
  return withTab(address, recorder, async (tab) => {
    await steps(tab)
    const ears = await tab.resultOf("record()")
    return ears.map((ear) => new Float32Array(new Uint8Array(Buffer.from(ear, "base64")).buffer))
  })
}

const between = (ear, from, to) => ear.subarray(Math.round(from * rate), Math.round(to * rate))
const peak = (samples) => samples.reduce((most, sample) => Math.max(most, Math.abs(sample)), 0)

// The amplitude of one pitch in a sound. Middle C is 60.
function strength(samples, pitch) {
  const hertz = 440 * 2 ** ((pitch - 69) / 12)
  let across = 0
  let up = 0
  samples.forEach((sample, i) => {
    const faded = sample * Math.sin((Math.PI * i) / samples.length) ** 2
    across += faded * Math.cos((2 * Math.PI * hertz * i) / rate)
    up += faded * Math.sin((2 * Math.PI * hertz * i) / rate)
  })
  return (4 * Math.hypot(across, up)) / samples.length
}

// The loudest pitch in a tenth of a second, to a quarter of a semitone, or null if it's too faint.
function pitchAt(ear, time) {
  const samples = between(ear, time, time + 0.1)
  let loudest = { pitch: null, level: 0.03 }
  for (let pitch = 36; pitch <= 127; pitch += 0.25) {
    const level = strength(samples, pitch)
    if (level > loudest.level) loudest = { pitch, level }
  }
  return loudest.pitch
}

test("Play sounds each sum's pitch in both ears, from the start of its beat to the end", async () => {
  const ears = await listen(climb, async (tab) => {
    await tab.click("Play")
    await tab.wait(4.1)
  })
  for (const ear of ears) {
    for (const into of [0.08, 0.36]) {
      const heard = climbPitches.map((_, beat) => pitchAt(ear, beat * beatSeconds + into))
      assert.deepEqual(heard, climbPitches)
    }
    climbPitches.forEach((pitch, beat) => {
      const start = firstNoteSeconds + beat * beatSeconds
      const before = strength(between(ear, start - 0.04, start), pitch)
      const after = strength(between(ear, start, start + 0.04), pitch)
      assert.ok(before * 10 < after, `beat ${beat + 1} should begin at ${start} s`)
    })
  }
})

test("a step sounds its note at once, and it dies away", async () => {
  const ears = await listen(climb, async (tab) => {
    await tab.click("Step one beat")
    await tab.wait(3)
    await tab.click("Step one beat")
    await tab.wait(1)
  })
  for (const ear of ears) {
    assert.deepEqual([0.04, 2.5, 3.04].map((time) => pitchAt(ear, time)), [55, null, 60])
    const echo = peak(between(ear, 0.3, 1)) / peak(between(ear, 0, 0.2))
    assert.ok(0.02 < echo && echo < 0.5, `the valley answers at ${echo} of the note's level`)
    assert.ok(peak(between(ear, 2.5, 2.9)) < 0.0001, "the echo should have ended")
  }
})

test("the lowest note doesn't clip as its echoes pile up", async () => {
  const ears = await listen("/#00__minor_420", async (tab) => {
    await tab.click("Play")
    await tab.wait(4)
  })
  for (const ear of ears) assert.ok(0.1 < peak(ear) && peak(ear) < 1, `it peaks at ${peak(ear)}`)
})

test("a quick stroke across the roll doesn't sound all of its notes on top of each other", async () => {
  const ears = await listen("/#00__major_120", async (tab) => {
    await tab.sweep(".roll .grid")
    await tab.wait(1)
  })
  for (const ear of ears) assert.ok(0.1 < peak(ear) && peak(ear) < 1, `it peaks at ${peak(ear)}`)
})

// Notes here last a second. The tune goes 60, 69, 74 from the start, and the phrase is one 64.
const slow = "/#1350-4661_7_pentatonic_60"
const slowPitches = [60, 69, 74, 64]

// Presses a button at a time, and lists the pitches that are still loud once the echo has faded.
async function loudAfter(label, time) {
  const [ear] = await listen(slow, async (tab) => {
    await tab.click("Play")
    await tab.wait(time)
    await tab.click(label)
    await tab.wait(0.8)
  })
  const samples = between(ear, time + 0.6, time + 0.7)
  return slowPitches.filter((pitch) => strength(samples, pitch) > 0.1)
}

// At 1.1 s the second note has just begun. At 2 s the third has been sent, and isn't yet due.
for (const time of [1.1, 2]) {
  test(`the whistle plays one note at a time, whatever interrupts it at ${time} s`, async () => {
    assert.deepEqual(await loudAfter("Back to the first beat", time), [60])
    assert.deepEqual(await loudAfter("Hear the phrase", time), [64])
    assert.deepEqual(await loudAfter("Step one beat", time), [])
  })

  test(`Pause and Mute silence the whistle at ${time} s`, async () => {
    assert.deepEqual(await loudAfter("Pause", time), [])
    assert.deepEqual(await loudAfter("Mute", time), [])
  })
}
