expect frequency(69) == 440.0 and (frequency(60) - 261.63).abs() < 0.01

// How much of this frequency there is in a sound.
fn strength(samples: [F32], hertz: F64, rate: F64) -> F64 {
  var across = 0.0, up = 0.0
  for i, sample in samples {
    across += F64(sample) * (tau * hertz * F64(i) / rate).cos()
    up += F64(sample) * (tau * hertz * F64(i) / rate).sin()
  }

  (across * across + up * up).sqrt()
}

test "a blast is loudest at its own pitch, from the lowest note to the highest" {
  pitch = each(45, 60, 76, 115)
  samples = whistle(pitch, 0.3, 44100.0)
  others = [-12, -1, 1, 12].map(step => strength(samples, frequency(pitch + step), 44100.0))
  expect others.all(other => other * 3.0 < strength(samples, frequency(pitch), 44100.0))
}

test "a blast neither clicks nor clips" {
  samples = whistle(each(45, 72, 115), each(0.125, 1.0), 48000.0)
  expect samples[0] == 0.0 and samples[samples.size - 1].abs() < 0.001
  expect samples.all(sample => sample.abs() < 0.7)
}

test "a held blast is in tune, and goes round its loop without a seam" {
  (pitch, rate) = (each(45, 48, 61, 76, 115), each(44100.0, 48000.0))
  Sustain { samples, loop_start } = held_whistle(pitch, rate)
  looped = samples[loop_start..]
  others = [-12, -1, 1, 12].map(step => strength(looped, frequency(pitch + step), rate))
  expect others.all(other => other * 3.0 < strength(looped, frequency(pitch), rate))
  expect samples[0] == 0.0 and samples.all(sample => sample.abs() < 0.7)

  // Apart from its hiss, the loop ends just as the samples that first led into it did.
  for back in 1..=400 {
    expect (samples[samples.size - back] - samples[loop_start - back]).abs() < 0.03
  }
}
