// The engine, with its slide whistle and its steam.
import math { tau }

import ../player
import ../rules/wheel { max_height }
import ../views/paint { paint_of }
import ../workshop
import ./linkage { piston_rise, whistle_x }
import ./motion
import ./wagons { RailWheel }

const whistle_foot = -116.0

pub view Engine() {
  <Steam/>
  <Whistle/>
  <path
    class="iron"
    d="M 200 -100 L 196 -140 L 187 -156 V -164 H 233 V -156 L 224 -140 L 220 -100 Z"
  />
  <rect class="brass" x="184" y="-168" width="52" height="8" rx="3"/>
  <path class="brass" d="M 148 -100 V -112 a 14 14 0 0 1 28 0 V -100 Z"/>
  <rect class="boiler" x="70" y="-106" width="170" height="62" rx="16"/>
  <path class="shine" d="M 92 -94 H 222"/>
  <path class="bands" d="M 136 -105 V -45 M 188 -105 V -45"/>
  <path class="iron" d="M 224 -106 h 6 q 18 4 18 31 t -18 31 h -6 Z"/>
  <linearGradient id="lamplight">
    <stop class="lamplight" offset="0"/>
    <stop class="lamplight" offset="1" stop-opacity="0"/>
  </linearGradient>
  <path fill="url(#lamplight)" d="M 252 -104 L 470 -140 V -30 Z"/>
  <rect class="lamp" x="238" y="-114" width="16" height="18" rx="4"/>
  <Cab/>
  <path class="iron" d="M 2 -48 H 250 V -34 L 268 -8 H 232 L 226 -28 H 2 Z"/>
  <RailWheel x={46.0} radius={25.0}/>
  <RailWheel x={190.0} radius={25.0}/>
  <Pinion/>
  <CouplingRod/>
}

view Cab() {
  <rect class="cab" x="8" y="-146" width="74" height="102" rx="4"/>
  <rect class="window" x="20" y="-134" width="50" height="40" rx="8"/>

  // The driver is a marmot.
  <g class="fur">
    <circle cx="35" cy="-119" r="4"/>
    <path d="M 31 -95 V -108 a 14 14 0 0 1 28 0 V -95 Z"/>
  </g>
  <ellipse class="muzzle" cx="54" cy="-104" rx="8" ry="6"/>
  <circle class="iron" cx="49" cy="-111" r="1.8"/>
  <circle class="iron" cx="60" cy="-106" r="2.2"/>
  <path class="cap" d="M 36 -118 q 2 -11 12 -10 q 7 1 8 7 l 7 2 v 2 Z"/>
  <path class="iron" d="M 0 -144 Q 45 -164 90 -144 V -139 H 0 Z"/>
  <rect class="plate" x="25" y="-85" width="40" height="26" rx="6"/>
  <text class="number" x="45" y="-64">"Σ"</text>
}

// The cog that climbs the rack.
view Pinion() {
  <g transform="translate(118 -22) rotate({motion.distance / 24.0 * 360.0 / tau})">
    for tooth in 0..11 {
      <rect
        class="brass"
        x="-3.5"
        y="-27"
        width="7"
        height="10"
        rx="1.5"
        transform="rotate({F64(tooth) * 360.0 / 11.0})"
      />
    }
    <circle class="brass" r="20"/>
    <circle class="iron" r="6"/>
  </g>
}

view CouplingRod() {
  live angle = motion.distance / 25.0

  <path
    class="coupling-rod"
    d="M {46.0 + 13.0 * @angle.cos()} {-25.0 + 13.0 * @angle.sin()} h 144"
  />
}

// Through the glass, each wheel's share of the lift is piled under the piston.
view Whistle() {
  live count = wagons.lifts.size
  live top = whistle_foot - piston_rise(F64(max_height * @count), @count) - 8.0
  live piston = whistle_foot - piston_rise(wagons.lifts.sum(), @count)

  <g transform="translate({whistle_x} 0)">
    <rect class="glass" x="-14" y={@top} width="28" height={whistle_foot - @top}/>
    for index, lift in wagons.lifts key index {
      <rect
        class="share {paint_of(index).class}"
        x="-12"
        y={whistle_foot - piston_rise(wagons.lifts[..index + 1].sum(), @count)}
        width="24"
        height={piston_rise(lift, @count)}
      />
    }
    <path class="piston-rod" d="M 0 {@piston - 3.0} V {wagons.machine.lever.to.y}"/>
    <rect class="iron piston" x="-13" y={@piston - 5.0} width="26" height="5"/>
    <rect class="brass" x="-19" y={@top - 7.0} width="38" height="9" rx="3"/>
    <rect class="brass" x="-19" y={whistle_foot} width="38" height="14" rx="3"/>
  </g>
}

const puff_count = 4

// A puff for each of the last few notes, which rises and fades with its name on it.
view Steam() {
  for back in reverse 0..(if player.is_playing { min(puff_count, player.beat + 1) } else { 1 }) {
    age = F64(back) + motion.progress
    note = workshop.song.train.note_at(player.beat - back)
    <g class="puff" opacity={1.0 - linkage.ease(age, 1.5, F64(puff_count))} transform={drift(age)}>
      <circle r="21"/>
      <circle cx="-18" cy="6" r="14"/>
      <circle cx="18" cy="5" r="15"/>
      <text y="8">{workshop.song.scale.note_name(note)}</text>
    </g>
  }
}

fn drift(age: F64) -> Text {
  x = 210.0 + 10.0 * age - 17.0 * age * age
  y = -194.0 - 72.0 * age + 9.0 * age * age
  "translate({x} {y}) scale({0.9 + 0.13 * age})"
}
