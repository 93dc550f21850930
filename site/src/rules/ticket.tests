test "links that are out there keep their meaning" {
  song = Song {
    train: Train([Wheel([0, 2, 1]), Wheel { teeth: [3, 3, 5, 4], is_locked: true }]),
    phrase: Phrase([9, none, 10]),
    scale: :major,
    tempo: 210,
  }

  expect write(song) == "021-L3354_9..10_major_210"
  expect read("021-L3354_9..10_major_210") == song
}

test "every song reads back" (train: Train, targets: [Note?; 24], scale: Scale, tempo: Tempo) {
  song = Song { train, phrase: Phrase(targets), scale, tempo }
  expect read(write(song)) == song
}

test "a damaged ticket is refused" {
  expect read("01__major_60") is not none
  damaged = each(
    "",
    "01__major",
    "0__major_60",
    "08__major_60",
    "0123456701234__major_60",
    "01-01-01-01-01__major_60",
    "01_29_major_60",
    "01_........................1_major_60",
    "01__bebop_60",
    "01__major_0",
  )

  expect read(damaged) is none
}
