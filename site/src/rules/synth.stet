// Works out the page's sounds, sample by sample.
import math { tau }
import random

import ./scale { Pitch }

const attack_seconds = 0.02
const release_seconds = 0.07

pub fn frequency(pitch: Pitch) -> F64 { 440.0 * (2.0).pow(F64(pitch - 69) / 12.0) }

// One blast of a steam whistle, with the engine's chuff at its start.
pub fn whistle(pitch: Pitch, seconds: F64, rate: F64) -> List<F32> {
  hertz = frequency(pitch)

  // The ear finds high notes piercing and low ones faint, so low ones are louder and richer.
  depth = min(500.0 / hertz, 1.0)
  var samples = List<F32>(), rng = random.new(pitch), phase = 0.0, steam = 0.0
  for i in 0..sample_count(seconds, rate) {
    time = F64(i) / rate
    phase += tau * hertz * bend(time) / rate
    steam += 0.25 * (noise(edit rng) - steam)
    hiss = steam * (0.02 + 0.3 * (-time * 45.0).exp())
    samples.push(F32((0.3 * depth.sqrt() * pipe(phase, depth) + hiss) * envelope(time, seconds)))
  }

  samples
}

fn pipe(phase: F64, depth: F64) -> F64 {
  phase.sin() + depth * (0.28 * (2.0 * phase).sin() + 0.16 * (3.0 * phase).sin())
}

// A whistle starts a little flat as its pressure builds, and wavers once it's been held.
fn bend(time: F64) -> F64 {
  1.0 - 0.02 * (-time * 70.0).exp() + 0.004 * min(time * 2.0, 1.0) * (tau * 5.5 * time).sin()
}

// Starting and ending in silence avoids a click.
fn envelope(time: F64, seconds: F64) -> F64 {
  min(time / attack_seconds, (seconds - time) / release_seconds).clamp(0.0, 1.0)
}

// How a valley answers a single click, which is as noise that dulls and dies away.
pub fn valley(seed: Int, seconds: F64, rate: F64) -> List<F32> {
  var samples = List<F32>(), rng = random.new(seed), air = 0.0
  for i in 0..sample_count(seconds, rate) {
    left = 1.0 - F64(i) / rate / seconds
    air += 0.4 * left * (noise(edit rng) - air)
    samples.push(F32(air * left * left * left))
  }

  samples
}

fn noise(edit rng: random.Rng) -> F64 { rng.float() * 2.0 - 1.0 }

fn sample_count(seconds: F64, rate: F64) -> Int {
  (seconds * rate).to_int() else panic("a sound has a finite length")
}
