// The geometry of the adding machine. The origin is on the rails at the back of the engine, with x
// running uphill and y running down.
//
// Each wheel lifts a rod. Floating beams join the rods so that one point rises by their average,
// and the long lever magnifies that. So the whistle's piston rises in proportion to the sum.
import math { tau }

import ../rules/wheel { Wheel }

pub data Point { x: F64, y: F64 }
pub data Bar { from: Point, to: Point }

pub const wagon_length = 158.0
pub const axle_y = -112.0
pub const whistle_x = 108.0

const hub_radius = 33.0
const rise_per_step = 5.0
const ramp_share = 0.04  // Each ramp between two teeth takes this much of the way round.
const lowest_joint_y = -210.0
const stem_length = 22.0
const lowest_input_y = lowest_joint_y - 2.0 * stem_length
const pivot_y = lowest_input_y - 1.0

pub fn wagon_x(index: Int, count: Int) -> F64 { (F64(index - count) + 0.5) * wagon_length }

// The lever is hinged on a mast at the back of the last wagon.
fn pivot_x(count: Int) -> F64 { wagon_x(0, count) - 72.0 }

pub fn radius(height: F64) -> F64 { hub_radius + rise_per_step * height }

// Goes gently from 0 to 1 as `x` goes from `start` to `end`.
pub fn ease(x: F64, start: F64, end: F64) -> F64 {
  part = ((x - start) / (end - start)).clamp(0.0, 1.0)
  part * part * (3.0 - 2.0 * part)
}

// The height of the rim at a place that's `beyond` a tooth, by up to one tooth. Each tooth has a
// flat top, and a ramp to the next.
pub fn rim_height(wheel: Wheel, tooth: Int, beyond: F64) -> F64 {
  (here, next) = (F64(wheel.height_at(tooth)), F64(wheel.height_at(tooth + 1)))
  ramp = ramp_share * F64(wheel.teeth.size)
  here + (next - here) * ease(beyond, 0.5 - ramp / 2.0, 0.5 + ramp / 2.0)
}

// A place on a wheel, which is some teeth round from the top. Wheels turn clockwise, so later teeth
// wait on the left.
pub fn round_wheel(wheel: Wheel, teeth: F64, distance: F64) -> Point {
  angle = tau * teeth / F64(wheel.teeth.size)
  Point { x: -distance * angle.sin(), y: -distance * angle.cos() }
}

pub fn outline(wheel: Wheel) -> List<Point> {
  per_tooth = 240 / wheel.teeth.size
  List.filled_by(per_tooth * wheel.teeth.size, i => {
    (tooth, beyond) = (i / per_tooth, F64(i % per_tooth) / F64(per_tooth))
    round_wheel(wheel, F64(tooth) + beyond, radius(rim_height(wheel, tooth, beyond)))
  })
}

pub data Linkage { rods: List<Bar>, beams: List<Bar>, lever: Bar }

// Where every part is when the wheels have lifted their rods by these heights.
pub fn Linkage.new(heights: [F64]) -> Linkage {
  var rods = List<Bar>(), beams = List<Bar>(), joints = List<Point>()
  for index, height in heights {
    x = wagon_x(index, heights.size)
    joints.push(Point { x, y: lowest_joint_y - rise_per_step * height })
    rods.push(Bar { from: Point { x, y: axle_y - radius(height) }, to: joints[index] })
  }

  var pairs = List<Point>()
  for pair in joints.chunks(2) { pairs.push(join(pair, 0.5, edit rods, edit beams)) }

  // A beam is tapped nearer the end that carries more wheels, so that each wheel counts equally.
  input = join(pairs, F64(heights.size - 2) / F64(heights.size), edit rods, edit beams)
  pivot = Point { x: pivot_x(heights.size), y: pivot_y }
  tip = between(pivot, input, (whistle_x - pivot.x) / (input.x - pivot.x))
  Linkage { rods, beams, lever: Bar { from: pivot, to: tip } }
}

// Lays a beam between two ends, if there are two, and returns the top of the rod that stands on it.
fn join(ends: [Point], share: F64, edit rods: List<Bar>, edit beams: List<Bar>) -> Point {
  var foot = ends[0]
  if ends is [from, to] {
    beams.push(Bar { from, to })
    foot = between(from, to, share)
  }

  top = Point { ..foot, y: foot.y - stem_length }
  rods.push(Bar { from: foot, to: top })
  top
}

fn between(from: Point, to: Point, share: F64) -> Point {
  Point { x: from.x + (to.x - from.x) * share, y: from.y + (to.y - from.y) * share }
}

// How far the lever's tip is above its lowest place, when the heights add up to `sum`.
pub fn piston_rise(sum: F64, count: Int) -> F64 {
  input_x = -F64(count) * wagon_length / 2.0
  rise_per_step * sum / F64(count) * (whistle_x - pivot_x(count)) / (input_x - pivot_x(count))
}
