// The wagons, their wheels, and the levers that ride on them.
import math { tau }

import ../player
import ../rules/wheel { Wheel }
import ../views/paint { paint_of }
import ../workshop
import ./linkage { Bar, Linkage }
import ./motion

// How far each wheel has lifted its rod. On a beat, these are the teeth's own heights.
pub live lifts = workshop.song.train.wheels.map(
  wheel => linkage.rim_height(wheel, wheel.tooth_at(player.beat), motion.wheel_turn)
)

pub live machine = Linkage(@lifts)

pub view Wagon(index: Int, count: Int, wheel: Wheel) {
  <g class="wagon {paint_of(index).class}" transform="translate({linkage.wagon_x(index, count)} 0)">
    <path
      class="frame"
      d="M -34 -40 L 0 {linkage.axle_y} L 34 -40 M -62 -40 V -176 Q -62 -197 -41 -197 H 0"
    />
    <path class="coupling" d="M 60 -27 H 98"/>
    <rect class="deck" x="-74" y="-42" width="146" height="19" rx="4"/>
    <path class="lining" d="M -66 -32.5 H 64"/>
    <RailWheel x={-44.0} radius={15.0}/>
    <RailWheel x={42.0} radius={15.0}/>
    <g transform="translate(0 {linkage.axle_y})"><Cam wheel={wheel}/></g>
  </g>
}

pub view RailWheel(x: F64, radius: F64) {
  <g transform="translate({x} {-radius}) rotate({motion.distance / radius * 360.0 / tau})">
    <circle class="tire" r={radius - 2.0}/>
    <path
      class="spokes"
      d="M {-radius + 3.0} 0 H {radius - 3.0} M 0 {-radius + 3.0} V {radius - 3.0}"
    />
    <circle class="pin" r="3.5"/>
  </g>
}

view Cam(wheel: Wheel) {
  live rim = linkage.outline(wheel).map(it => "{it.x.to_fixed(1)},{it.y.to_fixed(1)}").join(" ")
  live current = wheel.tooth_at(player.beat)
  live turned = F64(@current) + motion.wheel_turn

  <g class="cam" transform="rotate({@turned * 360.0 / F64(wheel.teeth.size)})">
    <polygon class="rim" points={@rim}/>
    for tooth in 0..wheel.teeth.size {
      edge = linkage.round_wheel(
        wheel,
        F64(tooth) + 0.5,
        linkage.radius(linkage.rim_height(wheel, tooth, 0.5)) - 2.0,
      )
      <line class="seam" x2={edge.x} y2={edge.y}/>
    }
  </g>

  // The numbers go round with their teeth, but stay upright.
  for tooth, height in wheel.teeth key tooth {
    at = linkage.round_wheel(wheel, F64(tooth) - @turned, linkage.radius(F64(height)) - 11.0)
    <g
      class="numeral"
      class.crowded={wheel.teeth.size > 8}
      class.playing={tooth == @current}
      transform="translate({at.x} {at.y})"
    >
      <circle r="10"/>
      <text y="5.5">{height}</text>
    </g>
  }
  if wheel.is_locked {
    <circle class="lock-plate" r="14"/>
    <path class="padlock" d="M -6 -1 h 12 v 8 h -12 Z"/>
    <path class="shackle" d="M -4 -1 v -3 a 4 4 0 0 1 8 0 v 3"/>
  } else {
    <circle class="pin" r="8"/>
  }
}

pub view Levers() {
  live pivot = @machine.lever.from

  <path class="mast" d="M {@pivot.x} -42 V {@pivot.y}"/>
  <Rod class="lever" bar={@machine.lever}/>
  for i, rod in @machine.rods key i { <Rod class="rod" bar={rod}/> }
  for i, beam in @machine.beams key i { <Rod class="beam" bar={beam}/> }
  for i, rod in @machine.rods key i {
    if i < @lifts.size {
      <rect class="collar" x={rod.from.x - 7.0} y="-202" width="14" height="10" rx="2"/>
      <circle class="roller" cx={rod.from.x} cy={rod.from.y - 7.0} r="6"/>
    } else {
      <circle class="pin" cx={rod.from.x} cy={rod.from.y} r="3.5"/>
    }
    <circle class="pin" cx={rod.to.x} cy={rod.to.y} r="3.5"/>
  }
  <circle class="pin" cx={@pivot.x} cy={@pivot.y} r="8"/>
  <circle class="pin" cx={@machine.lever.to.x} cy={@machine.lever.to.y} r="6"/>
}

view Rod(bar: Bar, ...line) {
  <line x1={bar.from.x} y1={bar.from.y} x2={bar.to.x} y2={bar.to.y} .../>
}
