// A wheel is a cam, with a whole-number height at each tooth.

pub const max_height = 7
pub const min_teeth = 2
pub const max_teeth = 12

pub type Height = Int where 0 <= it <= max_height
pub type ToothCount = Int where min_teeth <= it <= max_teeth

// Beats are counted from 0 here, and from 1 on the page.
pub type Beat = Int where it >= 0

pub data Wheel { teeth: List<Height>, is_locked: Bool = false }
  where min_teeth <= teeth.size <= max_teeth

pub fn Wheel.new(teeth: [Height]) -> Wheel {
  require min_teeth <= teeth.size <= max_teeth

  Wheel { teeth }
}

// The tooth that's under the lever on this beat.
pub fn Wheel.tooth_at(self, beat: Beat) -> Int { beat % @teeth.size }

pub fn Wheel.height_at(self, beat: Beat) -> Height { @teeth[@tooth_at(beat)] }

// A wheel begins on its first tooth, and moves on by one at each beat.
pub proof fn advances_one_tooth(wheel: Wheel, beat: Beat, next: Beat) {
  require next == beat + 1
  claim wheel.tooth_at(0) == 0
  claim wheel.tooth_at(next)
    == if wheel.tooth_at(beat) == wheel.teeth.size - 1 { 0 } else { wheel.tooth_at(beat) + 1 }
}

pub fn Wheel.filed(self, tooth: Int, height: Height) -> Wheel {
  require 0 <= tooth < @teeth.size
  claim result.teeth.size == @teeth.size and result.is_locked == @is_locked
  claim every i, now in result.teeth {
    now == if i == tooth { height } else { @teeth[i] }
  }

  var wheel = copy self
  wheel.teeth[tooth] = height
  wheel
}

// Teeth come off the end, and new ones carry the pattern on.
pub fn Wheel.resized(self, count: ToothCount) -> Wheel {
  claim result.teeth.size == count and result.is_locked == @is_locked
  claim every tooth, height in result.teeth { height == @teeth[tooth % @teeth.size] }

  Wheel { ..self, teeth: List.filled_by(count, tooth => @height_at(tooth)) }
}

// The same pattern, played one beat later.
pub fn Wheel.turned(self) -> Wheel {
  claim result.teeth.size == @teeth.size and result.is_locked == @is_locked
  claim every tooth, height in @teeth { result.teeth[(tooth + 1) % @teeth.size] == height }

  last = @teeth.size - 1
  Wheel { ..self, teeth: List.filled_by(@teeth.size, tooth => @height_at(tooth + last)) }
}
