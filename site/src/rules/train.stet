// A train carries wheels, and its note on each beat is the sum of their heights.
import ./wheel { Beat, Wheel, max_height }

pub const max_wheels = 4
pub const max_note = max_wheels * max_height

// A note is a number of steps up the whistle's scale.
pub type Note = Int where 0 <= it <= max_note

pub type Train { pub readonly wheels: List<Wheel> } where 1 <= wheels.size <= max_wheels

pub fn Train.new(wheels: [Wheel]) -> Train {
  require 1 <= wheels.size <= max_wheels
  claim result.wheels == wheels

  Train { wheels }
}

// The tune as the brief defines it, which the claims hold the code to.
pub spec fn exact_sum(wheels: [Wheel], beat: Int) -> Int {
  wheels.sum(wheel => wheel.teeth[beat.floor_mod(wheel.teeth.size)])
}

// There are as many wheels, and each has as many teeth.
pub spec fn same_sizes(before: Train, after: Train) -> Bool {
  after.wheels.size == before.wheels.size
    and every i, wheel in before.wheels { after.wheels[i].teeth.size == wheel.teeth.size }
}

// Every wheel is still there, no lock has moved, and each locked wheel is exactly as it was.
pub spec fn keeps_locks(before: Train, after: Train) -> Bool {
  after.wheels.size == before.wheels.size and every i, wheel in before.wheels {
    if wheel.is_locked { after.wheels[i] == wheel } else { not after.wheels[i].is_locked }
  }
}

pub fn Train.note_at(self, beat: Beat) -> Note {
  claim result == exact_sum(@wheels, beat)
  claim never panics

  @wheels.sum(wheel => wheel.height_at(beat))
}

// Trains that begin with the same 46 notes never part. That's how many n-th roots of unity there
// are for n up to 12, so it's the order of one linear recurrence that every tune obeys.
const telling_beats = 46

// Enough of the tune to tell it from any other.
pub fn Train.signature(self) -> List<Note> { List.filled_by(telling_beats, beat => @note_at(beat)) }

pub fn Train.tooth_count(self) -> Int { @wheels.sum(wheel => wheel.teeth.size) }

// Puts another wheel in this one's place, unless this one is locked.
pub fn Train.replace(edit self, index: Int, wheel: Wheel) {
  require 0 <= index < @wheels.size
  claim @wheels.size == old @wheels.size
  claim every i, before in old @wheels {
    @wheels[i] == if i == index and not before.is_locked { wheel } else { before }
  }

  if not @wheels[index].is_locked { @wheels[index] = wheel }
}

// Takes the proposal's teeth for each unlocked wheel.
pub fn adopt(train: Train, proposal: Train) -> Train {
  require proposal.wheels.size == train.wheels.size
  claim keeps_locks(train, result)
  claim every i, wheel in result.wheels {
    wheel.is_locked or wheel.teeth == proposal.wheels[i].teeth
  }

  var adopted = copy train
  for index in 0..train.wheels.size { adopted.replace(index, Wheel(proposal.wheels[index].teeth)) }

  adopted
}

pub fn Train.set_locked(edit self, index: Int, is_locked: Bool) {
  require 0 <= index < @wheels.size
  claim @wheels == (old @wheels).with_item_at(index, Wheel { ..old @wheels[index], is_locked })

  @wheels[index].is_locked = is_locked
}

pub fn Train.can_add(self) -> Bool { @wheels.size < max_wheels }

pub fn Train.add(edit self, wheel: Wheel) {
  claim @wheels == if old @wheels.size < max_wheels { old @wheels + [wheel] } else { old @wheels }

  if @can_add() { @wheels.push(wheel) }
}

pub fn Train.can_remove(self, index: Int) -> Bool {
  @wheels.size > 1 and not @wheels[index].is_locked
}

pub fn Train.remove(edit self, index: Int) {
  require 0 <= index < @wheels.size
  spec must_stay = old @wheels.size == 1 or old @wheels[index].is_locked
  claim @wheels == if must_stay { old @wheels } else { (old @wheels).without(index) }

  if @can_remove(index) { _ = @wheels.remove(index) }
}
