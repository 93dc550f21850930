import ../model { one_cycle, runs }
import ./samples { teeth_of }
import ./train { Train }
import ./wheel { Wheel }

// Low teeth make for long runs.
test "the blasts are the model's runs, or its beats if nothing is held" (
  train: Train,
  is_held: Bool,
) {
  low = Train(train.wheels.map(wheel => Wheel(wheel.teeth.map(height => height / 6))))
  notes = one_cycle(teeth_of(low))
  expect blasts(Song { train: low, scale: :major, tempo: 60, is_held })
      .map(it => (Int(it.note), it.beats))
    == if is_held { runs(notes) } else { notes.map(note => (note, 1)) }
}

test "a blast that's blown partway through a run has the rest of it, in any lap" {
  song = Song { train: Train([Wheel([3, 5, 5, 5, 3, 3])]), scale: :major, tempo: 60, is_held: true }
  first = each(0, 6, 6_000_000)
  expect List.filled_by(6, beat => beats_from(song, first + beat, 6)) == [1, 3, 2, 1, 2, 1]
}
