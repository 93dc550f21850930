// Puts numbers into the page's sentences.

// Such as "3, 4 and 7".
pub fn listed(numbers: [Int]) -> Text {
  words = numbers.map(number => "{number}")
  if words.size <= 1 { return words.join("") }
  "{words[..words.size - 1].join(", ")} and {words[words.size - 1]}"
}

pub fn beats(count: Int) -> Text {
  if count == 1 { "1 beat" } else { "{count.with_commas()} beats" }
}

// How long some beats last, to the nearest second, such as "2 min 5 s".
pub fn running_time(beats: Int, tempo: Int) -> Text {
  if beats * 60 < tempo { return "under a second" }
  seconds = (beats * 60 + tempo / 2) / tempo
  if seconds < 60 { "{seconds} s" } else { "{seconds / 60} min {seconds % 60} s" }
}

expect [listed([3]), listed([3, 4]), listed([3, 4, 7])] == ["3", "3 and 4", "3, 4 and 7"]
expect running_time(1, 210) == "under a second" and running_time(6, 210) == "2 s"
expect running_time(420, 200) == "2 min 6 s"
