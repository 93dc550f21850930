import ./song { Tempo, first_song }

type Slot = Int where 0 <= it <= 2
type Step = preview(Slot) | settle | cancel | lock(Slot) | open(Slot) | go_back | go_forward

fn tempo_in(slot: Slot) -> Tempo { 60 + 10 * slot }

// The model is a list of every version, a place in it, and the song in hand.
test "Undo and Redo walk along the steps that changed something" (steps: List<Step>) {
  var bench = Workbench(first_song), versions: List<Song> = [first_song], place = 0
  var in_hand = first_song
  for step in steps {
    // Every step but these two ends the gesture first.
    var finished = List<Song>()
    if step is not :preview(_) | :cancel { finished.push(in_hand) }
    match step {
      :preview(slot) => {
        bench.preview(:set_tempo(tempo_in(slot)))
        in_hand.tempo = tempo_in(slot)
      }
      :settle => bench.settle()
      :cancel => bench.cancel()
      :lock(index) => {
        bench.set_locked(index, true)
        in_hand.train.set_locked(index, true)
        finished.push(in_hand)
      }
      :open(slot) => {
        bench.open(Song { ..first_song, tempo: tempo_in(slot) })
        finished.push(Song { ..first_song, tempo: tempo_in(slot) })
      }
      :go_back => bench.go(:back)
      :go_forward => bench.go(:forward)
    }

    for version in finished {
      if version == versions[place] { continue }
      place += 1
      versions = versions[..place] + [version]
    }

    if step == :go_back { place = max(place - 1, 0) }
    if step == :go_forward { place = min(place + 1, versions.size - 1) }
    if step is not :preview(_) { in_hand = versions[place] }

    is_settled = in_hand == versions[place]
    expect bench.song == in_hand and bench.settled == versions[place]
    expect bench.can_undo() == (place > 0 or not is_settled)
    expect bench.can_redo() == (place < versions.size - 1 and is_settled)
  }
}

test "the last two hundred steps can be undone" {
  var bench = Workbench(first_song)
  for tempo in 60..=300 { bench.open(Song { ..first_song, tempo }) }
  while bench.can_undo() { bench.go(:back) }
  expect bench.song.tempo == 100
}

test "Undo and Redo change the origin only when they pass a song that was opened" {
  var bench = Workbench(first_song), origins = List<Int>()
  bench.preview(:set_tempo(60))
  bench.open(Song { ..first_song, scale: :minor })
  bench.set_locked(0, true)
  bench.preview(:set_tempo(70))
  for step in 0..8 {
    if step < 4 { bench.go(:back) } else { bench.go(:forward) }
    origins.push(bench.origin)
  }

  expect origins == [1, 1, 0, 0, 0, 1, 1, 1]
}
