// Works out the page's sounds, sample by sample.
import math { tau }
import random

import ./scale { Pitch }

const attack_seconds = 0.02
const release_seconds = 0.07
const waver_hertz = 5.5

// By this time a blast has lost its chuff, and wavers as much as it ever will.
const settled_seconds = 0.5

pub fn frequency(pitch: Pitch) -> F64 { 440.0 * (2.0).pow(F64(pitch - 69) / 12.0) }

// One blast of a steam whistle, with the engine's chuff at its start.
pub fn whistle(pitch: Pitch, seconds: F64, rate: F64) -> List<F32> {
  sound(pitch, frequency(pitch), waver_hertz, seconds, rate)
}

// A blast that can be held for any time, by playing its samples from `loop_start` over and over.
pub data Sustain { samples: List<F32>, loop_start: Int }

// The loop has two wavers and a whole number of waves, so that there's no seam to hear.
pub fn held_whistle(pitch: Pitch, rate: F64) -> Sustain {
  waves = (2.0 / waver_hertz * frequency(pitch)).round()
  loop_start = sample_count(settled_seconds, rate)
  loop_size = sample_count(waves / frequency(pitch), rate)
  loop_seconds = F64(loop_size) / rate
  seconds = settled_seconds + loop_seconds + release_seconds
  var samples = sound(pitch, waves / loop_seconds, 2.0 / loop_seconds, seconds, rate)
  samples.truncate(loop_start + loop_size)
  Sustain { samples, loop_start }
}

fn sound(pitch: Pitch, hertz: F64, waver: F64, seconds: F64, rate: F64) -> List<F32> {
  // The ear finds high notes piercing and low ones faint, so low ones are louder and richer.
  depth = min(500.0 / hertz, 1.0)
  var samples = List<F32>(), rng = random.new(pitch), phase = 0.0, steam = 0.0
  for i in 0..sample_count(seconds, rate) {
    time = F64(i) / rate
    phase += tau * hertz * bend(time, waver) / rate
    steam += 0.25 * (noise(edit rng) - steam)
    hiss = steam * (0.02 + 0.3 * (-time * 45.0).exp())
    samples.push(F32((0.3 * depth.sqrt() * pipe(phase, depth) + hiss) * envelope(time, seconds)))
  }

  samples
}

fn pipe(phase: F64, depth: F64) -> F64 {
  phase.sin() + depth * (0.28 * (2.0 * phase).sin() + 0.16 * (3.0 * phase).sin())
}

// A whistle starts a little flat as its pressure builds, and wavers once it's been held.
fn bend(time: F64, waver: F64) -> F64 {
  grown = min(time / settled_seconds, 1.0)
  1.0 - 0.02 * (-time * 70.0).exp() + 0.004 * grown * (tau * waver * time).sin()
}

// Starting and ending in silence avoids a click.
fn envelope(time: F64, seconds: F64) -> F64 {
  min(time / attack_seconds, (seconds - time) / release_seconds).clamp(0.0, 1.0)
}

// How a valley answers a single click, which is as noise that dulls and dies away.
pub fn valley(seed: Int, seconds: F64, rate: F64) -> List<F32> {
  var samples = List<F32>(), rng = random.new(seed), air = 0.0
  for i in 0..sample_count(seconds, rate) {
    left = 1.0 - F64(i) / rate / seconds
    air += 0.4 * left * (noise(edit rng) - air)
    samples.push(F32(air * left * left * left))
  }

  samples
}

fn noise(edit rng: random.Rng) -> F64 { rng.float() * 2.0 - 1.0 }

fn sample_count(seconds: F64, rate: F64) -> Int {
  (seconds * rate).to_int() else panic("a sound has a finite length")
}
