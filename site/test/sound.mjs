#!/usr/bin/env node
// Listens to the built page. A page test stops at the Speaker port, so this covers the rest of the
// way: it records what Web Audio puts out, and works out the pitches from the samples.
import assert from "node:assert/strict"
import { readFileSync } from "node:fs"
import { test } from "node:test"

import { withTab } from "./support/chromium.mjs"

const recorder = readFileSync(new URL("support/recorder.js", import.meta.url), "utf8")
const rate = 44100

// Four wheels whose sums are 0 3 5 9 13 17 24 28, from the lowest note to the highest. None is an
// overtone of the one before, which would blur where it begins.
const climb = "/#01234567-01123467-01123457-00123477__pentatonic_120"
const climbPitches = [48, 55, 60, 69, 79, 88, 105, 115]
const beatSeconds = 0.5
const firstNoteSeconds = 0.04

// Opens the page, takes some steps, and returns each ear's samples from when it first woke.
function listen(address, steps, firstScript = recorder) {
  return withTab(address, firstScript, async (tab) => {
    await steps(tab)
    const ears = await tab.resultOf("record()")
    return ears.map((ear) => new Float32Array(new Uint8Array(Buffer.from(ear, "base64")).buffer))
  })
}

const between = (ear, from, to) => ear.subarray(Math.round(from * rate), Math.round(to * rate))
const peak = (samples) => samples.reduce((most, sample) => Math.max(most, Math.abs(sample)), 0)

// The amplitude of one pitch in a sound. Middle C is 60.
function strength(samples, pitch) {
  const hertz = 440 * 2 ** ((pitch - 69) / 12)
  let across = 0
  let up = 0
  samples.forEach((sample, i) => {
    const faded = sample * Math.sin((Math.PI * i) / samples.length) ** 2
    across += faded * Math.cos((2 * Math.PI * hertz * i) / rate)
    up += faded * Math.sin((2 * Math.PI * hertz * i) / rate)
  })
  return (4 * Math.hypot(across, up)) / samples.length
}

// The loudest pitch in a tenth of a second, to a quarter of a semitone, or null if it's too faint.
function pitchAt(ear, time) {
  const samples = between(ear, time, time + 0.1)
  let loudest = { pitch: null, level: 0.03 }
  for (let pitch = 36; pitch <= 127; pitch += 0.25) {
    const level = strength(samples, pitch)
    if (level > loudest.level) loudest = { pitch, level }
  }
  return loudest.pitch
}

test("Play sounds each sum's pitch in both ears, from the start of its beat to the end", async () => {
  const ears = await listen(climb, async (tab) => {
    await tab.click("Play")
    await tab.wait(4.1)
  })
  for (const ear of ears) {
    for (const into of [0.08, 0.36]) {
      const heard = climbPitches.map((_, beat) => pitchAt(ear, beat * beatSeconds + into))
      assert.deepEqual(heard, climbPitches)
    }
    climbPitches.forEach((pitch, beat) => {
      const start = firstNoteSeconds + beat * beatSeconds
      const before = strength(between(ear, start - 0.04, start), pitch)
      const after = strength(between(ear, start, start + 0.04), pitch)
      assert.ok(before * 10 < after, `beat ${beat + 1} should begin at ${start} s`)
    })
  }
})

test("a step sounds its note at once, and it dies away", async () => {
  const ears = await listen(climb, async (tab) => {
    await tab.click("Step one beat")
    await tab.wait(3)
    await tab.click("Step one beat")
    await tab.wait(1)
  })
  for (const ear of ears) {
    assert.deepEqual([0.04, 2.5, 3.04].map((time) => pitchAt(ear, time)), [55, null, 60])
    const echo = peak(between(ear, 0.3, 1)) / peak(between(ear, 0, 0.2))
    assert.ok(0.02 < echo && echo < 0.5, `the valley answers at ${echo} of the note's level`)
    assert.ok(peak(between(ear, 2.5, 2.9)) < 0.0001, "the echo should have ended")
  }
})

test("the lowest note doesn't clip as its echoes pile up", async () => {
  const ears = await listen("/#00__minor_420", async (tab) => {
    await tab.click("Play")
    await tab.wait(4)
  })
  for (const ear of ears) assert.ok(0.1 < peak(ear) && peak(ear) < 1, `it peaks at ${peak(ear)}`)
})

test("a quick stroke across the roll doesn't sound all of its notes on top of each other", async () => {
  const ears = await listen("/#00__major_120", async (tab) => {
    await tab.sweep(".roll .grid")
    await tab.wait(1)
  })
  for (const ear of ears) assert.ok(0.1 < peak(ear) && peak(ear) < 1, `it peaks at ${peak(ear)}`)
})

// Notes here last a second. The tune goes 60, 69, 74 from the start, and the phrase is one 64.
const slow = "/#1350-4661_7_pentatonic_60"
const slowPitches = [60, 69, 74, 64]

// Presses a button at a time, and lists the pitches that are still loud once the echo has faded.
async function loudAfter(label, time) {
  const [ear] = await listen(slow, async (tab) => {
    await tab.click("Play")
    await tab.wait(time)
    await tab.click(label)
    await tab.wait(0.8)
  })
  const samples = between(ear, time + 0.6, time + 0.7)
  return slowPitches.filter((pitch) => strength(samples, pitch) > 0.1)
}

// At 1.1 s the second note has just begun. At 2 s the third has been sent, and isn't yet due.
for (const time of [1.1, 2]) {
  test(`the whistle plays one note at a time, whatever interrupts it at ${time} s`, async () => {
    assert.deepEqual(await loudAfter("Back to the first beat", time), [60])
    assert.deepEqual(await loudAfter("Hear the phrase", time), [64])
    assert.deepEqual(await loudAfter("Step one beat", time), [])
  })

  test(`Pause and Mute silence the whistle at ${time} s`, async () => {
    assert.deepEqual(await loudAfter("Pause", time), [])
    assert.deepEqual(await loudAfter("Mute", time), [])
  })
}

// The valley's echo would fill the gaps between blasts.
const withoutValley = `${recorder}
window.ConvolverNode = class extends GainNode {
  constructor(context) { super(context, { gain: 0 }) }
}`

// Each stretch of unbroken sound, as its pitch, its start and its end.
function blastsIn(ear) {
  const blasts = []
  let start = null
  for (let time = 0; time < ear.length / rate; time += 0.002) {
    const isLoud = peak(between(ear, time, time + 0.008)) > 0.1 && time + 0.002 < ear.length / rate
    if (isLoud) start ??= time
    if (isLoud || start === null) continue
    if (time - start > 0.02) blasts.push([Math.round(pitchAt(ear, start + 0.03)), start, time])
    start = null
  }
  return blasts
}

// Plays a held song, and compares its first blasts with a pitch, a start and an end for each. The
// times are from the first beat. A blast swells and fades within them.
async function expectBlasts(code, steps, wanted) {
  const play = async (tab) => {
    await tab.click("Play")
    await steps(tab)
  }
  const [ear] = await listen(`/#${code}_H`, play, withoutValley)
  const heard = blastsIn(ear).slice(0, wanted.length)
  const message = JSON.stringify(heard)
  assert.deepEqual(heard.map(([pitch]) => pitch), wanted.map(([pitch]) => pitch), message)
  wanted.forEach(([, start, end], i) => {
    assert.ok(Math.abs(heard[i][1] - firstNoteSeconds - start) < 0.02, message)
    assert.ok(Math.abs(heard[i][2] - firstNoteSeconds - end) < 0.05, message)
  })
  return ear
}

const stairs = "002224__major_60"

test("each held run is one unbroken blast, and the next is on time", () =>
  expectBlasts(stairs, (tab) => tab.wait(8.5), [[48, 0, 2], [52, 2, 5], [55, 5, 6], [48, 6, 8]]))

test("a held note is blown afresh on beat 1", () =>
  expectBlasts("3553__major_120", (tab) => tab.wait(3), [
    [53, 0, 0.5], [57, 0.5, 1.5], [53, 1.5, 2], [53, 2, 2.5],
  ]))

test("a long held note keeps its level and its pitch, and doesn't click", async () => {
  const wanted = [[48, 0, 8.25], [50, 8.25, 9]]
  const ear = await expectBlasts("000000000001__major_80", (tab) => tab.wait(9.5), wanted)
  const held = between(ear, 0.3, 8.2)
  const steepest = peak(held.subarray(1).map((sample, i) => sample - held[i]))
  assert.ok(steepest < 0.025, `it jumps by ${steepest}`)
  for (let time = 0.3; time < 8.1; time += 0.1) {
    assert.ok(strength(between(ear, time, time + 0.1), 48) > 0.22, `it dips at ${time} s`)
  }
})

test("Pause and Mute cut a held note short, and the rest of its run follows Play or Unmute", async () => {
  for (const [stop, start, rest] of [["Pause", "Play", [2.9, 5.9]], ["Mute", "Unmute", [3, 5]]]) {
    const steps = async (tab) => {
      await tab.wait(2.5)
      await tab.click(stop)
      await tab.wait(0.4)
      await tab.click(start)
      await tab.wait(3.5)
    }
    await expectBlasts(stairs, steps, [[48, 0, 2], [52, 2, 2.46], [52, ...rest]])
  }
})

test("a held note's end moves both ways with the speed, without a break", async () => {
  for (const [from, to, end] of [[60, 120, 2], [120, 60, 2.5]]) {
    const steps = async (tab) => {
      await tab.wait(0.25)
      await tab.resultOf(`{
        const slider = document.querySelector("[type=range]")
        slider.value = ${to}
        slider.dispatchEvent(new Event("input", { bubbles: true }))
      }`)
      await tab.wait(4)
    }
    await expectBlasts(`2224__major_${from}`, steps, [[52, 0, end], [55, end, end + 60 / to]])
  }
})

test("held notes don't clip as their echoes pile up", async () => {
  for (const code of ["000000000001__minor_120", "00__minor_420"]) {
    const ears = await listen(`/#${code}_H`, async (tab) => {
      await tab.click("Play")
      await tab.wait(4)
    })
    for (const ear of ears) assert.ok(0.1 < peak(ear) && peak(ear) < 1, `it peaks at ${peak(ear)}`)
  }
})
