import codec

import ./scale { Scale }
import ./train { Train }
import ./wheel { Wheel }

test "a file has the tempo, the whistle and one true cycle" {
  song = Song { train: Train([Wheel([7, 7]), Wheel([0, 2, 0, 2])]), scale: :major, tempo: 120 }
  parts: List<Text> = [
    "4d54686400000006000000010060",
    "4d54726b0000001e",
    "00ff510307a120",
    "00c04e",
    "00903c5a60803c00",
    "0090405a60804000",
    "00ff2f00",
  ]

  expect codec.hex(file(song)) == parts.join("")
}

// A byte from 128 up would be read as the start of another event.
expect Scale.all.all(scale => scale.pitch(train.max_note) < 128)

test "the longest tune's file has every note, and says how long its track is" {
  sizes = [7, 9, 10, 11]
  train = Train(sizes.map(size => Wheel(List.filled(size, 0)).filed(0, 7)))
  bytes = file(Song { train, scale: :major, tempo: 60 })
  expect bytes.size == 32 + 6930 * 8 + 4 and bytes.be32(18) == u32(bytes.size - 22)

  // Seven steps of the major scale are an octave.
  for beat in 0..6930 {
    expect Int(bytes[34 + beat * 8]) == 48 + 12 * sizes.count(size => beat % size == 0)
  }
}

// These are the examples in the format's specification.
expect [0, 0x7F, 0x80, 0x2000, 0x3FFF, 0x4000].map(ticks => codec.hex(delay(ticks))).join(" ")
  == "00 7f 8100 c000 ff7f 818000"
