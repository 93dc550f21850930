test "a link has the wheels, the targets, the scale and the tempo" {
  song = Song {
    train: Train([Wheel([0, 2, 1]), Wheel { teeth: [3, 3, 5, 4], is_locked: true }]),
    phrase: Phrase([9, none, 10]),
    scale: :major,
    tempo: 210,
  }

  expect write(song) == "021-L3354_9..10_major_210"
  expect read("021-L3354_9..10_major_210") == song
}

test "every song reads back" (
  train: Train,
  targets: [Note?; 24],
  scale: Scale,
  tempo: Tempo,
  wishes: Wishes,
  is_held: Bool,
) {
  song = Song { train, phrase: Phrase(targets), scale, tempo, wishes, is_held }
  expect read(write(song)) == song
}

test "each wish that's set adds a part" {
  (ending, wishes) = each(
    ("_R0-28", Wishes { range: Range.between(0, 28) }),
    ("_B2", Wishes { least_length: 2 }),
    ("_R7-7_B6930", Wishes { range: Range.between(7, 7), least_length: 6930 }),
  )

  song = Song { train: Train([Wheel([0, 1])]), scale: :major, tempo: 60, wishes }
  expect write(song) == "01__major_60{ending}" and read("01__major_60{ending}") == song
}

test "holding adds a last part, and a link without it isn't held" {
  plain = "01__major_60{each("", "_R0-28", "_B2", "_R7-7_B6930")}"
  song = read(plain) else panic("this link is whole")
  held = Song { ..song, is_held: true }
  expect not song.is_held and write(song) == plain
  expect write(held) == "{plain}_H" and read("{plain}_H") == held
}

expect ["H_H", "H_B4", "H1", "h", "_H"].all(ending => read("01__major_60_{ending}") is none)

test "a link with an impossible wish is damaged" {
  ending = each(
    "",
    "R8-7",
    "R0-29",
    "R-1-5",
    "R5",
    "R5-",
    "B1",
    "B6931",
    "B4.5",
    "B",
    "48",
    "B4_B4",
    "R1-2_R1-2",
    "R1-2_B4_",
  )
  expect read("01__major_60_{ending}") is none
}

test "a damaged link is refused" {
  expect read("01__major_60") is not none
  damaged = each(
    "",
    "01__major",
    "0__major_60",
    "08__major_60",
    "0123456701234__major_60",
    "01-01-01-01-01__major_60",
    "01_29_major_60",
    "01_........................1_major_60",
    "01__bebop_60",
    "01__major_0",
  )

  expect read(damaged) is none
}
