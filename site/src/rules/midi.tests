import codec

import ./scale { Scale }
import ./train { Train }
import ./wheel { Wheel }

test "a file has the tempo, the whistle and one true cycle" {
  song = Song { train: Train([Wheel([7, 7]), Wheel([0, 2, 0, 2])]), scale: :major, tempo: 120 }
  parts: List<Text> = [
    "4d54686400000006000000010060",
    "4d54726b0000001e",
    "00ff510307a120",
    "00c04e",
    "00903c5a60803c00",
    "0090405a60804000",
    "00ff2f00",
  ]

  expect codec.hex(file(song)) == parts.join("")
}

// A byte from 128 up would be read as the start of another event.
expect Scale.all.all(scale => scale.pitch(train.max_note) < 128)
