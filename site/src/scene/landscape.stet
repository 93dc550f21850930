// The scenery, in layers that slide by more slowly the further off they are.
import ./motion

// Every layer repeats at this width.
const tile = 2400.0

data Peak { x: F64, height: F64 }

const far_peaks = [
  Peak { x: 90.0, height: 250.0 },
  Peak { x: 370.0, height: 320.0 },
  Peak { x: 640.0, height: 350.0 },
  Peak { x: 900.0, height: 255.0 },
  Peak { x: 1230.0, height: 230.0 },
  Peak { x: 1560.0, height: 290.0 },
  Peak { x: 1830.0, height: 385.0 },
  Peak { x: 2150.0, height: 300.0 },
]

pub view Mountains() {
  <linearGradient id="sky" x2="0" y2="1">
    <stop class="zenith" offset="0"/>
    <stop class="horizon" offset="0.8"/>
  </linearGradient>
  <rect fill="url(#sky)" x="-1200" width="2400" height="440"/>
  <g class="stars">
    for i in 0..70 {
      <circle cx={i * 617 % 2400 - 1200} cy={i * i * 37 % 230} r={0.9 + 0.4 * F64(i % 3)}/>
    }
  </g>
  <circle class="halo" cx="-640" cy="78" r="58"/>
  <circle class="sun" cx="-640" cy="78" r="36"/>
  <Layer speed={0.03}>
    <Cloud x={180.0} y={70.0}/>
    <Cloud x={800.0} y={52.0}/>
    <Cloud x={1330.0} y={44.0}/>
    <Cloud x={1990.0} y={80.0}/>
  </Layer>
  <Layer speed={0.07}>
    for peak in far_peaks key peak.x.to_fixed(0) { <Mountain peak={peak}/> }
  </Layer>
  <Layer speed={0.2}>
    <path
      class="hills"
      d="M -1 330 Q 200 250 420 310 T 850 320 T 1300 315 T 1750 270 T 2150 330 Q 2300 365 2401 330 V 440 H -1 Z"
    />
  </Layer>
}

// The meadow and the track, whose rails lie along y = 0.
pub view Slope() {
  <Layer speed={0.55}>
    <path
      class="far-meadow"
      d="M -1 -44 Q 300 -84 600 -48 T 1200 -44 T 1800 -48 T 2401 -44 V 20 H -1 Z"
    />
    for i in 0..20 {
      <Fir x={F64(i * 115 + i * i * 53 % 110)} size={0.55 + 0.13 * F64(i * 3 % 5)}/>
    }
    <Chalet x={560.0}/>
    <Chalet x={1850.0}/>
  </Layer>
  <rect class="meadow" x="-1300" y="14" width="2600" height="200"/>
  <rect class="ballast" x="-1300" y="6" width="2600" height="18"/>
  <path class="rack" d="M -1300 0 H 1300" stroke-dashoffset={motion.distance % 14.0}/>
  <path class="rail" d="M -1300 4 H 1300"/>
  <path class="sleepers" d="M -1300 11 H 1300" stroke-dashoffset={motion.distance % 42.0}/>
  <Layer speed={1.0}>
    for i in 0..60 {
      <circle
        class="flower"
        class.gentian={i % 3 == 0}
        cx={i * 283 % 2400}
        cy={34 + i * 47 % 90}
        r="3"
      />
    }
  </Layer>
}

view Layer(speed: F64, children: view()) {
  <g transform="translate({-1200.0 - (motion.distance * speed) % tile} 0)">
    for repeat in -1..=1 {
      <g transform="translate({F64(repeat) * tile} 0)">children()</g>
    }
  </g>
}

view Mountain(peak: Peak) {
  <g transform="translate({peak.x} {440.0 - peak.height}) scale({peak.height / 100.0})">
    <path
      class="rock"
      d="M 0 0 L 16 17 L 25 20 L 52 55 L 100 100 H -105 L -48 48 L -33 39 L -14 11 Z"
    />
    <path
      class="snow"
      d="M 0 0 L 16 17 L 25 20 L 34 32 L 22 29 L 15 38 L 5 28 L -5 37 L -13 28 L -28 32 L -14 11 Z"
    />
    <path class="shade" d="M 0 0 L 16 17 L 25 20 L 52 55 L 100 100 H 14 L 20 62 L 5 44 L 8 25 Z"/>
  </g>
}

view Cloud(x: F64, y: F64) {
  <path
    class="cloud"
    d="M {x} {y} a 16 16 0 0 1 20 -18 a 27 27 0 0 1 52 -6 a 19 19 0 0 1 30 12 a 8 8 0 0 1 8 12 Z"
  />
}

view Fir(x: F64, size: F64) {
  <path
    class="fir"
    transform="translate({x} -16) scale({size})"
    d="M 0 -104 L 17 -70 H 9 L 25 -40 H 14 L 32 -10 H 4 V 0 H -4 V -10 H -32 L -14 -40 H -25 L -9 -70 H -17 Z"
  />
}

view Chalet(x: F64) {
  <g transform="translate({x} -14) rotate(4.5)">
    <path class="wall" d="M -34 4 V -34 L 0 -54 L 34 -34 V 4 Z"/>
    <path class="roof" d="M -43 -30 L 0 -56 L 43 -30"/>
    <path class="panes" d="M -22 -26 h 12 v 12 h -12 Z M 10 -26 h 12 v 12 h -12 Z"/>
  </g>
}
